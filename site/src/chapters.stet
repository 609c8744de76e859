// The captions, and the night that each of them is about.
import ./rules/remarks { LongestWaits, Remark }
import ./rules/settings { Room, Seed, Settings }

pub table Chapter | title: Str              | onward: Str {
  dug_up          | "The lane is up"        | "Let in the frost"
  frost           | "Winter plumage"        | "Send for more hands"
  steady          | "A steady night"        | "Take the newest first"
  newest          | "The same average"      | "Reopen the lane"
  reopened        | "The lane reopens"      | "Wait on purpose"
  rested          | "Waiting, domesticated" | "Dig it up again"
  limited         | "Room for four"         | "Begin again"
}

// The limit that the last caption opens with.
pub const advised_room: Room = 4

pub fn Chapter.settings(self, seed: Seed) -> Settings {
  claim result.seed == seed and result.order != :ready_first

  first_night = Settings { pace: 9, hands: 2, chill: 12, seed }
  match self {
    :dug_up => first_night
    :frost => Settings { ..first_night, chill: 23 }
    :steady => Settings { seed }
    :newest => Settings { order: :newest_first, seed }
    :reopened => Settings { lane: :reopened, seed }
    :rested => Settings { lane: :rested, seed }
    :limited => Settings { ..first_night, room: advised_room }
  }
}

pub fn Chapter.prose(self) -> Str {
  match self {
    :dug_up => """
      The mixing room is on one side, the ovens on the other. Once the road-menders go home, the
      dough crosses by plank, a tray at a time. It keeps rising while it waits.

      Tonight the mixer is brisk and the hands are few. Each tray waits longer than the last, and
      by morning it shows.
      """
    :frost => """
      Here is the same queue, to the minute, in a hard frost. But dough cannot read a clock. It
      knows only time and warmth together.

      The early trays have hardly woken. The monsters are gone, and some waits that were far too
      long before now turn out very well.
      """
    :steady => """
      A thaw, and four bakers, who keep step with a calmer mixer. Every tray waits about as long as
      its neighbours, and there is not a monster among them.

      Still, it is a long wait. The apprentice has an idea. Surely the average would fall, if they
      always took the newest tray first?
      """
    :newest => """
      The average has not moved. The plank is crossed just as often, so the waiting is only
      shared out differently. Most trays now go too soon, while a few sit forgotten, becoming
      something else.
      """
    :reopened => """
      The cobbles are back. Every tray goes straight across, nothing waits at all, and the bread is
      ruined. Nobody had set aside any time for the dough to rise. The delay was doing the proving.
      """
    :rested => """
      So the bakers leave each tray on the old rack for an hour, and call it the recipe. The bread
      is good in all weathers, and all alike.

      Some mornings they miss the monsters.
      """
    :limited => """
      The first night again, with one new rule: mix nothing until there is room for it by the
      window.

      The monsters are gone, and the last loaf is no later. It was always the plank that set the
      pace, and flour can wait without rising.
      """
  }
}

pub table suggestion(chapter: Chapter) -> Str {
  :dug_up   => "Touch the last loaf on Plate III, to see where it spent the night."
  :frost    => "Slide the chill to and fro. The waits hold still, and the loaves do not."
  :steady   => "Note the average wait under Plate II, and make your guess."
  :newest   => "Try any slider, or another night. The two averages will not be parted."
  :reopened => "Try any slider you like. None of them can save it."
  :rested   => "The wilder species may still be found, wherever a lane is up."
  :limited  => "Now try too little room. With one tray, nearly all the bread is hurried."
}

pub fn explanation(remark: Remark) -> Text {
  match remark {
    :no_queue => "The lane is open and nothing queues, so there is no order to choose."
    :one_tray => "There is room for only one tray, and one tray leaves no order to choose."
    :no_monsters(waits) =>
      "Tonight even the forgotten trays do not rise far enough to become monsters. {longest(waits)}"
    :a_monster_already(waits) => "This queue bred a monster already. Newest first spares that tray only by leaving another longer. {longest(waits)}"
    :monsters_already(waits) => "This queue bred monsters already. Newest first spares some trays only by leaving others longer. {longest(waits)}"
  }
}

fn longest(waits: LongestWaits) -> Text {
  "The longest wait is {waits.oldest_first} min oldest first, and {waits.newest_first} min newest first."
}
