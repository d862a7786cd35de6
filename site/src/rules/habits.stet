// The questions, the answers on offer, and what each answer asks of a laptop.
import json { Json }
import ./features { Feature }

pub table Topic | allows_several: Bool {
  programs      | true
  games         | false
  photos        | false
  travel        | false
  outlets       | false
  screen        | true
}

// `label` is the answer as it's offered, and `phrase` is how it reads after "for".
pub table Habit    | topic: Topic | label: Str                  | phrase: Str {
  web              | :programs    | "Email and the web"         | "email"
  tabs             | :programs    | "Dozens of tabs"            | "dozens of tabs"
  office           | :programs    | "Docs and spreadsheets"     | "office work"
  calls            | :programs    | "Video calls"               | "video calls"
  streaming        | :programs    | "Music and shows"           | "streaming"
  photo_editing    | :programs    | "Photo editing"             | "photo editing"
  coding           | :programs    | "Programming"               | "programming"
  recording        | :programs    | "Making music"              | "making music"
  video_editing    | :programs    | "Video editing"             | "video editing"
  data             | :programs    | "Crunching data"            | "crunching data"
  virtual_machines | :programs    | "Virtual machines"          | "virtual machines"
  modeling         | :programs    | "3D design"                 | "3D design"
  no_games         | :games       | "Not on this laptop"        | "no games"
  small_games      | :games       | "Cozy and classic games"    | "cozy games"
  online_games     | :games       | "Online with friends"       | "online games"
  big_games        | :games       | "The newest blockbusters"   | "blockbuster games"
  cloud_photos     | :photos      | "They live in the cloud"    | "photos in the cloud"
  some_photos      | :photos      | "A few years of snapshots"  | "your snapshots"
  many_photos      | :photos      | "The whole family archive"  | "the family archive"
  raw_photos       | :photos      | "A photographer's library"  | "your photo library"
  desk             | :travel      | "Desk to sofa"              | "staying home"
  outings          | :travel      | "Out now and then"          | "trips to the café"
  commute          | :travel      | "In my bag every day"       | "carrying it daily"
  flights          | :travel      | "Around the world"          | "traveling light"
  plugged_in       | :outlets     | "There's always an outlet"  | "staying plugged in"
  half_day         | :outlets     | "A long afternoon"          | "an afternoon unplugged"
  full_day         | :outlets     | "A full working day"        | "a day unplugged"
  long_haul        | :outlets     | "From dawn to bedtime"      | "dawn to bedtime unplugged"
  side_by_side     | :screen      | "Two windows side by side"  | "windows side by side"
  large_text       | :screen      | "Everything nice and large" | "a large picture"
  printing         | :screen      | "Work that gets printed"    | "work that gets printed"
  sketching        | :screen      | "Sketches and handwriting"  | "sketching"
}

pub Habit is Json

pub fn Habit.rules_out(self, other: Habit) -> Bool {
  self != other and @topic == other.topic and not @topic.allows_several
}

// Memory and storage are what the habit takes up, on top of the system's own share.
pub table demands(habit: Habit) -> List<(Feature, u16)> {
  :web              => [(:memory, 1)]
  :tabs             => [(:memory, 4)]
  :office           => [(:memory, 1), (:storage, 10)]
  :calls            => [(:memory, 1)]
  :streaming        => [(:memory, 1)]
  :photo_editing    => [(:memory, 5), (:storage, 30), (:processor, 2)]
  :coding           => [(:memory, 6), (:storage, 60), (:processor, 2)]
  :recording        => [(:memory, 6), (:storage, 150), (:processor, 2)]
  :video_editing    => [(:memory, 12), (:storage, 400), (:processor, 3), (:graphics, 2)]
  :data             => [(:memory, 12), (:storage, 100), (:processor, 3)]
  :virtual_machines => [(:memory, 10), (:storage, 120), (:processor, 3)]
  :modeling         => [(:memory, 16), (:storage, 100), (:processor, 4), (:graphics, 2)]
  :small_games      => [(:memory, 4), (:storage, 40), (:processor, 2)]
  :online_games     => [(:memory, 8), (:storage, 150), (:processor, 2), (:graphics, 2)]
  :big_games        => [(:memory, 12), (:storage, 500), (:processor, 3), (:graphics, 3)]
  :some_photos      => [(:storage, 50)]
  :many_photos      => [(:storage, 400)]
  :raw_photos       => [(:storage, 1200)]
  :outings          => [(:weight, 46)]
  :commute          => [(:weight, 35)]
  :flights          => [(:weight, 28)]
  :half_day         => [(:battery, 7)]
  :full_day         => [(:battery, 11)]
  :long_haul        => [(:battery, 15)]
  :side_by_side     => [(:screen, 14)]
  :large_text       => [(:screen, 16)]
  :printing         => [(:color, 1)]
  :sketching        => [(:pen, 1)]
  :no_games or :cloud_photos or :desk or :plugged_in => []
}

// Returns 0 if the habit asks nothing of this feature.
pub fn Habit.demand(self, feature: Feature) -> u16 {
  demands(self).first_where(it => it.0 == feature).map(it => it.1) else 0
}

// What the operating system takes before any program is opened.
pub table system_share(feature: Feature) -> u16 {
  :memory  => 4
  :storage => 60
  else     => 0
}
