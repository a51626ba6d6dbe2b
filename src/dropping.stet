// Looks for a way to drop a load's last trolley. It tries the numbers of buckets that trials.stet
// lists, takes off the first that saves one, and then puts back what isn't needed.
import ./adjusting { Allowance, put_back }
import ./equipment { Equipment }
import ./loading { Load, shelves_on }
import ./products { Count }
import ./pursuing { Advice, Suggestion, is_sound, keep_shelves_low, pursue }
import ./shipments { Shipment }
import ./trials { trials_for }

// Leaving any one of the changed lines as it was would take more trolleys.
pub spec fn needs_every_change(
  suggestion: Suggestion,
  shipment: Shipment,
  equipment: Equipment,
) -> Bool {
  opaque
  every at, line in shipment.lines {
    if suggestion.lines.get(at) is some(changed) and changed.bunches != line.bunches {
      needs_change(at, suggestion, shipment, equipment)
    }
  }
}

spec fn needs_change(
  at: Int,
  suggestion: Suggestion,
  shipment: Shipment,
  equipment: Equipment,
) -> Bool {
  if 0 <= at < min(shipment.lines.size, suggestion.lines.size)
      and Load(suggestion.lines.with_item_at(at, shipment.lines[at]), equipment) returns rest {
    rest.trolleys_used() > suggestion.load.trolleys_used()
  }
}

// Looks for the fewest buckets, up to a shelf's worth, that save a trolley. Finding none is only
// worth reporting if a full shelf has a trolley to itself.
pub fn pursue_trolley(shipment: Shipment, load: Load, equipment: Equipment) -> Advice? {
  claim if result is some(advice) {
    advice.goal is :drop_trolley
      and advice.buckets <= equipment.buckets_per_shelf
      and is_sound(advice, shipment, equipment, load.trolleys_used() - 1)
      and if advice.suggestion is some(suggestion) {
        needs_every_change(suggestion, shipment, equipment)
      }
  }

  max_trolleys = load.trolley_count() - 1
  if max_trolleys == 0 { return none }

  allowance = Allowance(shipment, :fewer)
  for trial in trials_for(allowance, load, equipment) {
    saving = keep_shelves_low(allowance, trial.buckets, equipment, max_trolleys, trial.may_spread)
    if saving is not none {
      return take_off_at_most(trial.buckets, shipment, equipment, max_trolleys)
    }
  }

  if not ends_with_lone_full_shelf(load, equipment) { return none }
  take_off_at_most(equipment.buckets_per_shelf, shipment, equipment, max_trolleys)
}

fn ends_with_lone_full_shelf(load: Load, equipment: Equipment) -> Bool {
  last = load.last_trolley()
  shelves_on(last) == 1 and last[0].item.bucket_count() == equipment.buckets_per_shelf
}

// Takes off this many buckets, and then puts back each line's that turn out not to be needed.
fn take_off_at_most(
  buckets: Count,
  shipment: Shipment,
  equipment: Equipment,
  max_trolleys: Int,
) -> Advice {
  claim result.goal is :drop_trolley and result.buckets <= buckets
  claim is_sound(result, shipment, equipment, max_trolleys)
  claim if result.suggestion is some(suggestion) {
    needs_every_change(suggestion, shipment, equipment)
  }

  var advice = pursue(:drop_trolley, buckets, shipment, equipment, max_trolleys)
  loop {
    advice = with_one_change_fewer(advice, shipment, equipment) else return advice
  }
}

// Leaves one more line as it was, if that takes no more trolleys. It tries the largest change
// first, and of equal ones the later line's.
fn with_one_change_fewer(advice: Advice, shipment: Shipment, equipment: Equipment) -> Advice? {
  proved require advice.goal is :drop_trolley
  claim if result is some(smaller) {
    smaller.goal == advice.goal and smaller.buckets <= advice.buckets and every max_trolleys: Int {
      if is_sound(advice, shipment, equipment, max_trolleys) {
        is_sound(smaller, shipment, equipment, max_trolleys)
      }
    }
  } else {
    if advice.suggestion is some(suggestion) { needs_every_change(suggestion, shipment, equipment) }
  }

  suggestion = try advice.suggestion
  var changes = List<(Count, Int, Size)>()
  for at, line in shipment.lines {
    invariant at <= suggestion.lines.size and every done in 0..at {
      suggestion.lines[done].bunches == shipment.lines[done].bunches
        or any change in changes { change.2 == done }
    }

    changed = suggestion.lines[at]
    if changed.bunches == line.bunches { continue }
    changes.push((line.buckets() - changed.buckets(), line.stems() - changed.stems(), at))
  }

  changes.sort()
  for (_, _, at) in reverse changes {
    lines = put_back(shipment, suggestion.lines, at)
    load = Load(lines, equipment)
    if load.trolley_count() <= suggestion.load.trolley_count() {
      buckets: Count = shipment.lines[at].buckets() - suggestion.lines[at].buckets()
      return Advice {
        goal: advice.goal,
        buckets: advice.buckets - buckets,
        suggestion: Suggestion { lines, load },
      }
    }
  }

  none
}
