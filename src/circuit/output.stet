// What a circuit puts out in the coming tick, once its phase has granted it a current.
part of circuit

data Output { state: State, drive: Drive, current: Current }

fn Circuit.next_output(self, grant: Current, turn: Turn) -> Output {
  if @is_tripping() { return Output { state: :tripped, drive: 0, current: 0 } }

  drive = @drive_within(if turn is :test { @test_drive() } else { @wanted_drive() }, grant)
  Output {
    state: if turn is :test { :testing } else { @state_for_desk(drive, grant) },
    drive,
    current: @full_current() * drive / full_drive,
  }
}

// The highest drive, up to the one that's wanted, that draws no more than `grant`.
fn Circuit.drive_within(self, wanted: Drive, grant: Current) -> Drive {
  if grant >= @current_for(wanted) { return wanted }
  if @curve is :switched { 0 } else { grant * full_drive / @full_current() }
}

fn Circuit.state_for_desk(self, drive: Drive, grant: Current) -> State {
  if not @is_lit() {
    return if drive > 0 { :preheat } else { :off }
  }

  if grant >= @wanted_current() { return :on }
  if grant >= @steady_current() { :warming } else { :reduced }
}

// A dimmer's place follows its current while it's on, and outlasts its being held back.
fn Output.next_place(self, place: Current?) -> Current? {
  match @state {
    :on => @current
    :warming | :reduced => place
    :off | :preheat | :testing | :tripped => none
  }
}
