// Finds the cheapest speeds and charging, by dynamic programming over the battery's level.
//
// Working back from the day's end, it estimates what the rest of the day costs from a grid of
// levels at each call. Then it goes forward with exact levels, and takes the move that looks
// cheapest. Only the costs are estimates: every move stays inside the workable bands, so no plan is
// ever missed.
import ./band { Band }
import ./day { Day }
import ./feasibility { max_calls }
import ./margin { passes }
import ./outlook { Outlook, Sample, are_rising, levels_to_sample }
import ./plan { Plan, Proposal, is_sound }
import ./stage {
  CostPart, Move, Stage, admits_band, admits_start, are_stages, best_move, is_accepted,
  max_move_cost,
}
import ./units { Joules }

pub type GridSteps = Int where 1 <= it <= 1_000_000
const max_refinements = 30

// The levels to sample at each stage: `steps` even steps through its band, and more around its
// center if it has one. Those are one joule apart at the center. Further out, a step is its
// distance from there, divided by `fineness`.
pub data Grid { steps: GridSteps = 1, centers: List<Joules> = [], fineness: GridSteps = 1 }

fn Grid.at(self, index: Size, band: Band) -> List<Int> {
  claim never panics

  width = band.high - band.low
  var levels = List.filled_by(@steps, i => band.low + width * i / @steps)
  center = @centers.get(index) else return levels
  levels.push(center)
  var offset = 1
  while offset < width {
    levels.extend([center - offset, center + offset])
    offset += max(offset / @fineness, 1)
  }

  levels
}

// The outlook covers the stage's band, and costs no more than a move for each stage that's left.
spec fn is_outlook_at(stages: [Stage], index: Int, outlook: Outlook) -> Bool {
  0 <= index < stages.size <= max_calls
    and outlook.covers(stages[index].band.low)
    and outlook.covers(stages[index].band.high)
    and outlook.is_within(max_move_cost * (stages.size - index))
}

// Samples the cost of each target of a stage, with the rest of the day. The last stage has no
// `next` outlook.
fn outlook_at(
  day: Day,
  stages: [Stage],
  penalties: [CostPart],
  grid: Grid,
  index: Size,
  next: read Outlook?,
) -> Outlook {
  proved require are_stages(day, stages), index < stages.size == penalties.size
  proved require if next is some(after) { is_outlook_at(stages, index + 1, after) }
  claim is_outlook_at(stages, index, result)
  claim never panics

  band = stages[index].band
  levels = levels_to_sample(band, grid.at(index, band))
  var samples = List<Sample>()
  samples.reserve(levels.size)
  spec limit = max_move_cost * (stages.size - index)
  for at, level in levels {
    invariant samples.size == at
    invariant every i, sample in samples {
      sample.level == levels[i] and -limit <= sample.cost <= limit
    }

    var cost: i128 = stages[index].cost_of_target(level)
    if next is some(after) {
      proof admits_band(day, stages, index, level)
      cost += best_move(day, stages[index + 1], after, level, penalties[index + 1]).cost_to_end
    }

    samples.push(Sample { level, cost })
  }

  Outlook(samples)
}

// Each move is allowed from where the one before it ends.
spec fn are_moves(day: Day, stages: [Stage], moves: [Move]) -> Bool {
  moves.size <= stages.size and every i, move in moves {
    stages[i].allows(day, if i == 0 { day.start_level } else { moves[i - 1].target }, move)
      and -max_move_cost <= move.cost <= max_move_cost
  }
}

// Returns a move for each stage. `penalties` has what a short charge costs extra at each.
fn search(day: Day, stages: [Stage], penalties: [CostPart], grid: Grid) -> List<Move> {
  proved require are_stages(day, stages), penalties.size == stages.size
  claim result.size == stages.size and are_moves(day, stages, result)
  claim never panics

  // These run back from the day's end.
  var outlooks = List<Outlook>()
  for i in reverse 0..stages.size {
    invariant outlooks.size == stages.size - i
    invariant every j, outlook in outlooks { is_outlook_at(stages, stages.size - 1 - j, outlook) }

    outlook = outlook_at(day, stages, penalties, grid, i, outlooks.last())
    outlooks.push(outlook)
  }

  var moves = List<Move>()
  for i, stage in stages {
    invariant moves.size == i and are_moves(day, stages, moves)

    level = moves.last()?.target else day.start_level
    proof if i == 0 { admits_start(day, stages) } else { admits_band(day, stages, i - 1, level) }
    moves.push(best_move(day, stage, outlooks[stages.size - 1 - i], level, penalties[i]))
  }

  moves
}

fn total_cost(moves: [Move]) -> i128 {
  proved require moves.size <= max_calls
  proved require every move in moves { -max_move_cost <= move.cost <= max_move_cost }
  claim never panics

  var total: i128 = 0
  for at, move in moves {
    invariant -max_move_cost * at <= total <= max_move_cost * at

    total += move.cost
  }

  total
}

// This is `keeps_margin`, in terms of the stages.
pub spec fn passes_stages(day: Day, stages: [Stage], found: Plan) -> Bool {
  found.crossings.size < stages.size and every leg, crossing in found.crossings {
    next = stages[leg + 1]
    passes(day.heavy(next.kept_margin), leg, crossing.start.level, crossing.sailing, next.band.low)
  }
}

// The search on `grid` finds the shape of the plan, but leaves slivers of charge to be bought at
// the wrong quay. Searching again around the plan, for as long as that helps, gets rid of those.
pub fn best_plan(day: Day, stages: [Stage], penalties: [CostPart], grid: Grid) -> Plan {
  proved require are_stages(day, stages), penalties.size == stages.size
  claim is_sound(day, result) and passes_stages(day, stages, result)
  claim never panics

  var moves = search(day, stages, penalties, grid)
  for _ in 0..max_refinements {
    refined = search(day, stages, penalties, Grid { centers: moves.map(move => move.target) })
    if total_cost(refined) >= total_cost(moves) { break }
    moves = refined
  }

  plan_of(day, stages, moves)
}

fn plan_of(day: Day, stages: [Stage], moves: [Move]) -> Plan {
  proved require are_stages(day, stages), moves.size == stages.size, are_moves(day, stages, moves)
  claim is_sound(day, result) and passes_stages(day, stages, result)
  claim never panics

  proposal = Proposal {
    sailings: moves[1..].map(move => move.sailing),
    levels: moves.map(move => move.target),
  }

  prove every leg, sailing in proposal.sailings {
    next = stages[leg + 1]
    passes(day.heavy(next.kept_margin), leg, proposal.levels[leg], sailing, next.band.low)
      and plan.can_sail(day, leg, proposal.levels[leg], sailing, proposal.levels[leg + 1])
  } by {
    is_accepted(day, stages, leg + 1, moves[leg].target, moves[leg + 1])
  }

  // So the check can't refuse the proposal.
  prove plan.can_follow(day, proposal)
  plan.follow(day, proposal) else never
}
