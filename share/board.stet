// The ranking as a director sees it. The page lays it out too, so that a move shows at once.
import ./funding
import ./lineup { Lineup }
import ./steps { Step }
import ./turns { Rung, ranked_count, rungs }

pub data AcceptedLadder {
  key department_id: Text,
  department: Text,
  color: Int,
  revision: Int,
  steps: List<Step>,
}

// `lineup` is as it was saved, so fit it to `turns` before putting a ladder back.
pub data Board { turns: List<Text>, lineup: Lineup, ladders: List<AcceptedLadder>, total: Size }

// What a change to the ranking rests on. It's refused if any of this has changed meanwhile.
pub data Basis { turns: List<Text>, revisions: List<(Text, Int)>, total: Int }

// A ranked step. `running_total` is what it costs together with every step ahead of it.
pub data Line {
  key place: Size,
  rung: Rung,
  department: Text,
  color: Int,
  step: Step,
  running_total: Int,
  is_funded: Bool,
}

pub fn Board.basis(self) -> Basis {
  claim every ladder in @ladders {
    result.revisions.has((ladder.department_id, ladder.revision))
  }

  revisions = @ladders.map(ladder => (copy ladder.department_id, ladder.revision))
  Basis { turns: @turns, revisions, total: @total }
}

// The step that a place stands for: the first of its ladder that no earlier turn has taken.
pub spec fn Board.step_at(self, place: Int) -> Step? {
  id = try @turns.get(place)
  ladder = try @ladders.first_where(it => it.department_id == id)
  ladder.steps.get(@turns[..place].count(it => it == id))
}

// What each ranked step costs.
pub spec fn Board.amounts(self) -> [Int] {
  range_list(0, @turns.size).map(place => @step_at(place)?.amount else 0)
}

pub fn Board.lines(self) -> List<Line> {
  claim result.size == @turns.size
  claim every place, line in result {
    line.rung == rungs(@turns)[place] and line.is_funded == (line.running_total <= @total)
  }

  claim every place, line in result {
    line.place == place
      and @step_at(place) == line.step
      and line.running_total == @amounts()[..place + 1].sum()
  }

  claim every line in result {
    any ladder in @ladders {
      ladder.department_id == line.rung.department_id and ladder.department == line.department
    }
  }

  ranked = rungs(@turns)
  amounts = ranked.map(rung => @ladder_of(rung).steps[rung.level].amount)
  funded_count = funding.funded_count(amounts, @total)
  List.filled_by(ranked.size, place => {
    rung = ranked[place]
    ladder = @ladder_of(rung)
    Line {
      place,
      rung,
      department: ladder.department,
      color: ladder.color,
      step: ladder.steps[rung.level],
      running_total: funding.cost_of_first(amounts, place + 1),
      is_funded: place < funded_count,
    }
  })
}

pub fn Board.ranked_cost(self) -> Int {
  claim result == @amounts().sum()

  @lines().last()?.running_total else 0
}

pub fn Board.funded_cost(self) -> Int {
  claim result <= @total
  claim result == 0 or any line in @lines() { line.running_total == result }
  claim every line in @lines() { line.is_funded == (line.running_total <= result) }

  @lines().last_where(line => line.is_funded)?.running_total else 0
}

fn Board.ladder_of(self, rung: Rung) -> read AcceptedLadder {
  from self

  @ladders.first_where(ladder => ladder.department_id == rung.department_id)
    else panic("only accepted ladders are ranked")
}

// The accepted steps that aren't ranked yet.
pub fn Board.waiting(self) -> List<Rung> {
  claim every rung: Rung {
    result.has(rung) == any ladder in @ladders {
      ladder.department_id == rung.department_id
        and ranked_count(@turns, rung.department_id) <= rung.level < ladder.steps.size
    }
  }

  var waiting = List<Rung>()
  for ladder in @ladders {
    for level in ranked_count(@turns, ladder.department_id)..ladder.steps.size {
      waiting.push(Rung { department_id: ladder.department_id, level })
    }
  }

  waiting
}
