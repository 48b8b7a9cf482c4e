// Follows the laser through one sheet's program, to know which steps it has cut.
import server/store
import ./refusal { Refusal }
import ./terms { Step }

pub type Report =
  | reached(Step)  // It has cut every step from its position up to, but not including, this one.
  | skip(first: Step, last: Step)  // It has passed over these, from its position, without cutting.
  | restart(Step)  // It has gone back to this step.
  | close  // The sheet has left the machine.

pub type Laser {
  pub readonly position: Step,   // the step that it's at, or one past the last when it's done
  pub readonly cut: List<Bool>,  // for each step
} where position <= cut.size

pub Laser is store.Row

pub fn Laser.new(step_count: Size) -> Laser {
  claim result.position == 0 and result.cut.size == step_count
  claim every is_cut in result.cut { not is_cut }

  Laser { position: 0, cut: List.filled(step_count, false) }
}

pub fn Laser.has_cut(self, step: Step) -> Bool {
  claim result == (step < @cut.size and @cut[step])

  @cut.get(step) is some(true)
}

pub spec fn Report.fits(self, laser: Laser) -> Bool {
  match self {
    :reached(step) => laser.position <= step <= laser.cut.size
    :skip(first, last) => first == laser.position and first <= last < laser.cut.size
    :restart(step) => step <= laser.position and step < laser.cut.size
    :close => true
  }
}

// A step is cut once the laser has run through it, in no other way, and for good.
pub spec fn Report.leads(self, before: Laser, after: Laser) -> Bool {
  position: Int = match self {
    :reached(step) | :restart(step) => step
    :skip(_, last) => last + 1
    :close => before.position
  }

  after.position == position
    and after.cut.size == before.cut.size
    and every step, was_cut in before.cut {
      after.cut[step] == (was_cut or (self is :reached(to) and before.position <= step < to))
    }
}

pub fn Laser.follow(edit self, report: Report) {
  claim succeeds == report.fits(old self)
  claim if succeeds { report.leads(old self, self) }
  claim if fails { self == old self }

  match report {
    :reached(step) => {
      if step > @cut.size { fail Refusal.no_such_step }
      if step < @position { fail Refusal.laser_is_at(@position) }
      for passed in @position..step { @cut[passed] = true }

      @position = step
    }
    :skip(first, last) => {
      if last < first or last >= @cut.size { fail Refusal.no_such_step }
      if first != @position { fail Refusal.laser_is_at(@position) }
      @position = last + 1
    }
    :restart(step) => {
      if step >= @cut.size { fail Refusal.no_such_step }
      if step > @position { fail Refusal.laser_is_at(@position) }
      @position = step
    }
    :close => {}
  }
}

// What `follow` leaves, in a form that claims can call.
pub fn Laser.after(self, report: Report) -> Laser {
  var next = copy self
  next.follow(report)
  next
}
