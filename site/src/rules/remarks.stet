// Why newest first bred no more monsters than oldest first, on a night when it didn't.
import ./night { Night }
import ./settings { Settings }
import ./window { one_tray_leaves_no_order_to_choose }

// The longest wait under each order.
pub data LongestWaits { oldest_first: Int, newest_first: Int }

pub type Remark =
  | no_queue
  | one_tray
  | no_monsters(LongestWaits)
  | a_monster_already(LongestWaits)
  | monsters_already(LongestWaits)

pub fn remark_on(settings: Settings) -> Remark? {
  spec by_oldest = Night(Settings { ..settings, order: :oldest_first })
  spec by_newest = Night(Settings { ..settings, order: :newest_first })
  claim never panics
  claim (result is none) == (by_newest.count(:monster) > by_oldest.count(:monster))
  claim (result is some(:no_queue)) == (settings.lane != :dug_up)
  claim (result is some(:one_tray)) == (settings.lane == :dug_up and settings.room == 1)
  claim if result is some(remark) { is_true_of(remark, by_oldest, by_newest) }

  oldest = Night(Settings { ..settings, order: :oldest_first })
  newest = Night(Settings { ..settings, order: :newest_first })
  proof if settings.room_in_use() == 1 { one_tray_leaves_no_order_to_choose(oldest, newest) }
  if newest.count(:monster) > oldest.count(:monster) { return none }
  if settings.lane != :dug_up { return :no_queue }
  if settings.room == 1 { return :one_tray }

  proof monsters_come_of_rising_too_far(oldest)
  proof monsters_come_of_rising_too_far(newest)
  waits = LongestWaits { oldest_first: oldest.longest_wait(), newest_first: newest.longest_wait() }
  match oldest.count(:monster) {
    0 => :no_monsters(waits)
    1 => :a_monster_already(waits)
    else => :monsters_already(waits)
  }
}

// What each remark tells the reader about the trays themselves.
spec fn is_true_of(remark: Remark, oldest: Night, newest: Night) -> Bool {
  longest = LongestWaits {
    oldest_first: oldest.longest_wait(),
    newest_first: newest.longest_wait(),
  }

  match remark {
    :no_queue => oldest.longest_wait() == 0 and newest.longest_wait() == 0
    :one_tray => oldest.journeys == newest.journeys
    :no_monsters(waits) =>
      waits == longest and risen_too_far(oldest) == 0 and risen_too_far(newest) == 0
    :a_monster_already(waits) => waits == longest and risen_too_far(oldest) == 1
    :monsters_already(waits) => waits == longest and risen_too_far(oldest) >= 2
  }
}

spec fn risen_too_far(night: Night) -> Int {
  night.journeys.count(journey => journey.loaf.rise() >= 170)
}

proof fn monsters_come_of_rising_too_far(night: Night) {
  claim night.count(:monster) == risen_too_far(night)
}
