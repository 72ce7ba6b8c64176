// A results file in memory, for both the student's screen and the teacher's.
import ../results { Attempt, Contents, Marks, Results }
import ../rulings { Ruling }

pub shared type FakeFile { pub attempts: List<Attempt> = [], pub rulings: List<Ruling> = [] }

pub FakeFile is Results {
  fn record(edit self, attempt: Attempt) -> Results.record {
    @attempts.push(attempt)
    :saved
  }
}

pub FakeFile is Marks {
  fn read(self) -> Marks.read { :found(Contents { attempts: @attempts, rulings: @rulings }) }

  fn rule(edit self, ruling: Ruling) -> Marks.rule {
    @rulings.push(ruling)
    :saved
  }
}
