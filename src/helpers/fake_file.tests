// A results file in memory, for both the student's screen and the teacher's.
import ../results { Attempt, Contents, Marking, Results }
import ../rulings { Ruling }

pub shared type FakeFile { pub attempts: List<Attempt> = [], pub rulings: List<Ruling> = [] }

pub FakeFile is Results {
  fn record(edit self, attempt: Attempt) -> Results.record {
    @attempts.push(attempt)
    :saved
  }
}

pub FakeFile is Marking {
  fn read(self) -> Marking.read { :found(Contents { attempts: @attempts, rulings: @rulings }) }

  fn rule(edit self, ruling: Ruling) -> Marking.rule {
    @rulings.push(ruling)
    :saved
  }
}
