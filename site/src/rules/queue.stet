// The queue at the window. The times of the turns are settled first, and only then is a tray
// chosen for each. That's why the order can move the waiting about, but can't change its total.
import ./dough { Minutes }
import ./hesitations { Hesitation }
import ./settings { Order }

// Minutes count from the night's start, and no night lasts a whole day.
pub type Minute = Int where 0 <= it <= 1440

// A tray of dough, up to the minute that it joins the queue.
pub data Batch {
  number: Int,
  held: Minutes = 0,  // How long the mixer held off, just before it began this batch.
  begun: Minute,
  mixed: Minute,
  queued: Minute,
  hesitation: Hesitation,
}

pub fn Batch.is_held_at(self, minute: Int) -> Bool { @begun - @held <= minute < @begun }

// One trip from the queue to the oven.
pub data Turn { number: Int, taken: Minute, landed: Minute, loaded: Minute, hesitation: Hesitation }

pub data Tray { batch: Batch, turn: Turn }

pub fn Tray.wait(self) -> Int { @turn.taken - @batch.queued }

// Gives each turn a batch, and returns the trays in the order that they cross. A batch is ready
// once it has waited for `ready_after` minutes.
pub fn serve(batches: [Batch], turns: [Turn], order: Order, ready_after: Int) -> List<Tray> {
  proved require batches.size == turns.size and ready_after >= 0

  // Batches come oldest first, and no turn comes before there's a batch for it.
  proved require every j in 0..batches.size {
    every i in 0..j { batches[i].queued < batches[j].queued }
  }

  proved require every i in 0..turns.size { batches[i].queued <= turns[i].taken }

  claim never panics

  // Every turn is used, every batch crosses once, and none leaves before it has come.
  claim result.size == turns.size
  claim every i in 0..result.size { result[i].turn == turns[i] }
  claim is_permutation(result.map(tray => tray.batch), batches)
  claim every tray in result { batches.has(tray.batch) and tray.wait() >= 0 }

  // The total wait makes no mention of the order.
  claim result.sum(tray => tray.wait())
    == turns.sum(turn => turn.taken) - batches.sum(batch => batch.queued)
  claim every j in 0..result.size {
    every i in 0..j {
      rightly_precedes(result[i], result[j].batch, order, ready_after)
    }
  }

  var left: List<Batch> = batches
  var trays = List<Tray>()
  for done, turn in turns {
    // Each turn moves one batch from those that are left to those that have crossed.
    invariant trays.size == done and left.size == turns.size - done
    invariant is_permutation(trays.map(tray => tray.batch) + left, batches)
    invariant every j in 0..left.size {
      every i in 0..j { left[i].queued < left[j].queued }
    }

    invariant every i in 0..left.size { left[i].queued <= batches[done + i].queued }
    invariant trays.sum(tray => tray.wait()) - left.sum(batch => batch.queued)
      == turns[..done].sum(past => past.taken) - batches.sum(batch => batch.queued)
    invariant every i in 0..done {
      every j in 0..left.size { rightly_precedes(trays[i], left[j], order, ready_after) }
    }

    batch = left.remove(choose(left, turn.taken, order, ready_after))
    trays.push(Tray { batch, turn })
  }

  trays
}

// Whether it was right to take this tray and leave the other batch.
spec fn rightly_precedes(tray: Tray, other: Batch, order: Order, ready_after: Int) -> Bool {
  match order {
    :oldest_first => other.queued > tray.batch.queued
    :newest_first => other.queued < tray.batch.queued or other.queued > tray.turn.taken
    :ready_first => if tray.wait() >= ready_after {
      other.queued < tray.batch.queued or tray.turn.taken - other.queued < ready_after
    } else {
      other.queued > tray.batch.queued
    }
  }
}

fn choose(left: [Batch], minute: Int, order: Order, ready_after: Int) -> Int {
  match order {
    :oldest_first => 0
    :newest_first =>
      left.find_last_where(batch => batch.queued <= minute) else panic("the sill is bare")
    // The plank never waits for the dough. If none is ready, the oldest is the nearest to it.
    :ready_first => left.find_last_where(batch => minute - batch.queued >= ready_after) else 0
  }
}
