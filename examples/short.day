battery 1000 kWh
reserve 20%
taper above 80% 600 kW
speed 6 kn 170 kW
speed 8 kn 300 kW
charger Lavik 1200 kW 1 kr/kWh
start 05:40 25%
leg Lavik 06:00 Oppedal 06:25 3.1 nm loading 5 min
leg Oppedal 06:35 Lavik 07:05 3.1 nm current -0.5 kn loading 5 min
end 07:30 50%
