// Moves a heap through its rests and trials, one request at a time.
part of audition

// Counts a request that has just been served, and fed to any ghosts of its zone. That may end a
// rest or a trial.
inline fn Heap.count_request(edit self, zone: Size) {
  require zone < @zones.size
  claim never panics except [units.tally]

  // Nothing in the region changes but the ghosts' slice.
  claim @region.first_items(@plan.ghosts_at) == (old @region).first_items(@plan.ghosts_at)
  claim @options == old @options and @plan == old @plan and @region.size == old @region.size
  claim @zones.size == old @zones.size
    and every k in 0..@zones.size { identical(@zones[k].books, (old @zones)[k].books) }
  claim every k, was in old @zones {
    identical(@zones[k], was) or (old @is_in_trial and k == old @auditioned)
  }

  claim takes_turns(old self, self, zone)
  claim finishes_or_drops_on_time(old self, old @ghosts, self, zone)
  claim calls_back_or_says_why_not(old self, old @ghosts, self)
  claim starts_afresh_or_carries_on(old self, old @ghosts, self)

  // The ghosts' maps are only copied as an audition begins, and never between its trials.
  claim if @is_in_trial and not old @is_in_trial {
    @ghosts.carries_nothing(@region[@plan.ghosts_at..])
  } else {
    @region == old @region
  }

  claim starts_from_copies(old self, self)
  claim logs_its_switches(old self, self)

  tally(edit @requests)
  @stretch.count_request(zone)
  elapsed = @requests - @phase_began

  if not @is_in_trial {
    if elapsed >= @options.rest_length { @begin_audition() }
  } else if zone == @auditioned {
    if @ghosts.is_done() { @finish_trial() }
  } else if elapsed / @options.zones >= @options.trial_length * @options.patience {
    @drop_trial()
  }
}

// Whether the ghosts are following this zone. The claim about `is_on_time` rules out the panic. It
// can't be a claim on every Heap, since `count_request` is given one whose trial has just had its
// last request.
inline fn Heap.is_auditioning(self, zone: Int) -> Bool {
  if not @is_in_trial or zone != @auditioned { return false }
  if @ghosts.is_done() { panic("a trial ends with its last request") }
  true
}

// The zones that keep pace take turns.
fn Heap.begin_audition(edit self) {
  @auditioned = @stretch.next_in_line(@auditioned, @options.patience)
  @stretch.restart()
  @is_in_trial = true
  @phase_began = @requests

  real = @zones[@auditioned]
  proof plan.books_are_inside(@plan, @region, @auditioned)
  proof books.map_is_sound(real.books, @plan.books_in(@region, @auditioned))
  proof ghosts.fit_the_zone(@ghosts, @region[@plan.ghosts_at..], real.books.holes)
  @region.edit_split(@plan.ghosts_at, (edit rest, edit memory) => {
    holes = real.books.holes
    @ghosts.begin(
      edit memory,
      holes,
      books_of(rest, @plan, @auditioned)[..holes.memory_size()],
      real.books.ledger.blocks,
      real.judge.policy,
    )
  })

  proof plan.ghosts_are_apart(@plan, old @region, @region)
}

fn Heap.finish_trial(edit self) {
  proved require @ghosts.is_done()

  trial = @ghosts.trial()
  edit zone = @zones[@auditioned]
  zone.last_trial = trial
  ending: Ending? = if zone.judge.hear(trial) is some(verdict) {
    @log.push(Switch {
      request: @requests,
      zone: @auditioned,
      from: verdict.from,
      to: verdict.to,
      rules: zone.judge.rules,
      trials: verdict.trials,
    })

    :switched
  } else if not zone.judge.has_rival_on_course(trial, @options.callbacks) {
    :no_rival_on_course
  } else if trial.callback == @options.callbacks {
    :out_of_callbacks
  } else if @ghosts.carried > @options.carried_blocks {
    :too_many_carried
  } else {
    none
  }

  if ending is none {
    @ghosts.call_back()
    proof ghosts.stay_sound_in_a_callback(old @ghosts, @ghosts, @region[@plan.ghosts_at..])
  } else {
    zone.last_ending = ending
    @is_in_trial = false
  }

  @phase_began = @requests
  tally(edit @finished_trials)
}

fn Heap.drop_trial(edit self) {
  edit zone = @zones[@auditioned]
  zone.judge.end_streaks()
  zone.last_ending = :dropped
  @is_in_trial = false
  @phase_began = @requests
  tally(edit @dropped_trials)
}
