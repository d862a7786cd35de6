// A question about the buyer's habits, with a tile for each answer.
import icons { Icon }
import ../rules/habits { Habit, Topic }
import ../state
import ./heading { Heading }

table prompt(topic: Topic) -> (Str, Str) {
  :programs => ("What do you do all day?", "Pick all that apply. We'll work out the hardware.")
  :games    => ("Do you play games?", "Pick the most demanding kind that you'd really play.")
  :photos   => ("How many photos will it keep?", "Count only those that stay on the laptop itself.")
  :travel   => ("Where does it go?", "The farther you carry it, the more each ounce counts.")
  :outlets  => ("How long between outlets?", "Think of your longest ordinary day.")
  :screen   => ("What goes on the screen?", "Pick any that matter to you, or none.")
}

table illustration(habit: Habit) -> (icons.Drawing, Str) {
  :web              => (icons.mail, "News, shopping, banking")
  :tabs             => (icons.panels_top_left, "And you never close one")
  :office           => (icons.file_spreadsheet, "Word, Excel, slides")
  :calls            => (icons.video, "Zoom, Teams, Meet")
  :streaming        => (icons.headphones, "Spotify, Netflix")
  :photo_editing    => (icons.aperture, "Lightroom, Photoshop")
  :coding           => (icons.code, "An editor and its tools")
  :recording        => (icons.audio_lines, "Tracks and plug-ins")
  :video_editing    => (icons.clapperboard, "Premiere, Resolve")
  :data             => (icons.chart_scatter, "Millions of rows")
  :virtual_machines => (icons.layers, "Docker, VirtualBox")
  :modeling         => (icons.box, "Blender, CAD")
  :no_games         => (icons.coffee, "Or nothing beyond the crossword")
  :small_games      => (icons.puzzle, "Farms, puzzles and old favorites")
  :online_games     => (icons.swords, "Matches that mustn't stutter")
  :big_games        => (icons.gamepad_2, "With the settings turned up")
  :cloud_photos     => (icons.cloud, "Or they stay on your phone")
  :some_photos      => (icons.image, "About 10,000 photos")
  :many_photos      => (icons.images, "About 50,000, and the home videos")
  :raw_photos       => (icons.camera, "About 30,000 RAW files")
  :desk             => (icons.sofa, "It hardly leaves the house")
  :outings          => (icons.coffee, "A café or a library, most weeks")
  :commute          => (icons.backpack, "To class or to work")
  :flights          => (icons.plane, "Airports, trains and long walks")
  :plugged_in       => (icons.plug, "The charger stays close")
  :half_day         => (icons.battery_low, "With some charge to spare")
  :full_day         => (icons.battery_medium, "The charger stays at home")
  :long_haul        => (icons.battery_full, "Or a flight across the Pacific")
  :side_by_side     => (icons.columns_2, "Read in one, and write in the other")
  :large_text       => (icons.zoom_in, "Big text, wide sheets, movie nights")
  :printing         => (icons.palette, "Colors have to be exactly right")
  :sketching        => (icons.pen_tool, "With a pen, right on the glass")
}

pub view Question(topic: Topic) {
  (title, detail) = prompt(topic)

  <Heading title={title} detail={detail}/>
  <div class="tiles" class.many={topic == :programs} role="group" aria-label={title}>
    for habit in Habit.all if habit.topic == topic { <Tile habit={habit}/> }
  </div>
}

view Tile(habit: Habit) {
  live is_chosen = state.answers.habits.has(habit)

  (icon, example) = illustration(habit)

  <label class="tile">
    if habit.topic.allows_several {
      <input
        type="checkbox"
        aria-label={habit.label}
        checked={@is_chosen}
        on.change={state.set_habit(habit, checked)}
      />
    } else {
      <input
        type="radio"
        name="answer"
        aria-label={habit.label}
        checked={@is_chosen}
        on.change={state.set_habit(habit, true)}
      />
    }
    <span class="picture"><Icon name={icon}/></span>
    <strong>{habit.label}</strong>
    <small>{example}</small>
  </label>
}
