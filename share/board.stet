// The ranking as a director sees it. The page lays it out too, so that a move shows at once.
import ./funding
import ./lineup { Lineup }
import ./steps { Step }
import ./turns { Rung, ranked_count, rungs }

pub data AcceptedLadder {
  key department_id: Text,
  department: Text,
  color: Int,
  revision: Int,
  steps: List<Step>,
}

// `lineup` is as it was saved, so fit it to `turns` before putting a ladder back.
pub data Board { turns: List<Text>, lineup: Lineup, ladders: List<AcceptedLadder>, total: Size }

// What a change to the ranking rests on. It's refused if any of this has changed meanwhile.
pub data Basis { turns: List<Text>, revisions: List<(Text, Int)>, total: Int }

// A ranked step. `running_total` is what it costs together with every step ahead of it.
pub data Line {
  key place: Size,
  rung: Rung,
  department: Text,
  color: Int,
  step: Step,
  running_total: Int,
  is_funded: Bool,
}

pub fn Board.basis(self) -> Basis {
  revisions = @ladders.map(ladder => (copy ladder.department_id, ladder.revision))
  Basis { turns: @turns, revisions, total: @total }
}

pub fn Board.lines(self) -> List<Line> {
  claim result.size == @turns.size
  claim every place, line in result {
    line.rung == rungs(@turns)[place] and line.is_funded == (line.running_total <= @total)
  }

  ranked = rungs(@turns)
  amounts = ranked.map(rung => @ladder_of(rung).steps[rung.level].amount)
  funded_count = funding.funded_count(amounts, @total)
  List.filled_by(ranked.size, place => {
    rung = ranked[place]
    ladder = @ladder_of(rung)
    Line {
      place,
      rung,
      department: ladder.department,
      color: ladder.color,
      step: ladder.steps[rung.level],
      running_total: funding.cost_of_first(amounts, place + 1),
      is_funded: place < funded_count,
    }
  })
}

pub fn Board.ranked_cost(self) -> Int { @lines().last()?.running_total else 0 }

pub fn Board.funded_cost(self) -> Int {
  @lines().last_where(line => line.is_funded)?.running_total else 0
}

fn Board.ladder_of(self, rung: Rung) -> read AcceptedLadder {
  from self

  @ladders.first_where(ladder => ladder.department_id == rung.department_id)
    else panic("only accepted ladders are ranked")
}

// The accepted steps that aren't ranked yet.
pub fn Board.waiting(self) -> List<Rung> {
  var waiting = List<Rung>()
  for ladder in @ladders {
    for level in ranked_count(@turns, ladder.department_id)..ladder.steps.size {
      waiting.push(Rung { department_id: ladder.department_id, level })
    }
  }

  waiting
}
