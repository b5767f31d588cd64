# A morning on a made-up route. Only the legs have to be in order.
ferry MF Fjordlys
battery 1000 kWh
reserve 20%

# The most that the battery takes when it's nearly full.
taper above 80% 600 kW
taper above 90% 250 kW

# The power curve: speed through the water, and all that the ferry then draws.
speed  6 kn  170 kW
speed  8 kn  300 kW
speed  9 kn  400 kW
speed 10 kn  540 kW
speed 11 kn  720 kW
speed 12 kn  960 kW

# Måren has no charger.
charger Lavik   1500 kW 0.90 kr/kWh plugging 45 s
charger Oppedal 1000 kW 1.60 kr/kWh plugging 45 s

start 05:40 70%
leg Lavik   06:00 Oppedal 06:25 3.1 nm current  0.4 kn loading 5 min
leg Oppedal 06:30 Lavik   06:55 3.1 nm current -0.6 kn loading 4 min
leg Lavik   07:00 Måren   07:35 4.8 nm current -0.8 kn loading 5 min
leg Måren   07:40 Oppedal 08:05 3.4 nm current  0.9 kn loading 3 min
leg Oppedal 08:10 Lavik   08:35 3.1 nm current -1.1 kn loading 6 min
leg Lavik   08:40 Oppedal 09:05 3.1 nm current  0.7 kn loading 5 min price 1.30 kr/kWh
leg Oppedal 09:10 Lavik   09:35 3.1 nm loading 4 min
end 10:00 60%
