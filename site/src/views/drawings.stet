// The pictures that several screens share.
import icons
import ../rules/features { Feature }
import ../rules/laptops { Laptop }

pub table feature_icon(feature: Feature) -> icons.Drawing {
  :processor => icons.cpu
  :graphics  => icons.gpu
  :memory    => icons.memory_stick
  :storage   => icons.hard_drive
  :battery   => icons.battery_full
  :screen    => icons.monitor
  :color     => icons.palette
  :pen       => icons.pen_tool
  :weight    => icons.feather
  :price     => icons.wallet
}

// Laptops are drawn to scale with each other, and the largest screen fills the picture.
pub view Portrait(laptop: Laptop, is_closed: Bool = false) {
  <svg
    class="portrait finish-{laptop.finish.name}"
    class.closed={is_closed}
    viewBox="0 0 120 76"
    aria-hidden="true"
  >
    <g class="machine" style.scale="{F64(laptop.base.screen) / 18.0}">
      <g class="lid">
        <rect class="bezel" x="11" y="4" width="98" height="64" rx="4"/>
        <g class="wallpaper">
          <rect class="sky" x="15" y="8" width="90" height="56"/>
          <circle class="sun" cx={28 + laptop.base.battery * 7 % 64} cy="25" r="8"/>
          <path class="far" d="M15 50Q35 26 58 44T105 36V64H15Z"/>
          <path class="near" d="M15 56Q45 62 68 51T105 54V64H15Z"/>
        </g>
      </g>
      <path class="deck" d="M0 68H120Q120 75 112 75H8Q0 75 0 68Z"/>
      <path class="notch" d="M50 68H70Q70 71 67 71H53Q50 71 50 68Z"/>
      if laptop.base.has_pen and not is_closed { <path class="pen" d="M86 50L114 18"/> }
    </g>
  </svg>
}
