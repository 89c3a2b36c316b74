// When the crew drives. What they do then is in crew.stet.
part of visit

// The crew takes over when the visitor has done nothing for this long, and then acts this often.
const handover_steps = 20 * steps_per_second
const crew_interval = 5 * steps_per_second / 2

// When the last log is in, the crew waits this long before it starts another spring.
const rest_steps = 20 * steps_per_second

pub fn Visit.is_crew_driving(self) -> Bool {
  @shift is none and (@river_steps_since_touch >= handover_steps or @is_deserted())
}

fn Visit.let_crew_act(edit self) {
  proved require @shift is none
  claim @shift is none
  claim keeps_logs(old self, self)
  claim keeps_blast(old self, self) and is_spent_by([], old self, self)
  claim if @notice is some(:shift_over(_)) { @notice == old @notice }

  @crew_due = @valley.steps + crew_interval
  @obey_all(crew.orders(@valley, @preview))
  if @steps_since_done >= rest_steps { @start_next_spring() }
}
