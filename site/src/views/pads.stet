// The levers on the screen. They're for fingers, and they also light up to show which keys do what.
import icons { Icon }
import ../input { LeverButton }
import ../levers { Lever }

pub view Pads() {
  <div class="lean-pads">
    <Pad lever={:back}><Icon name={icons.arrow_left}/></Pad>
    <Pad lever={:forward}><Icon name={icons.arrow_right}/></Pad>
  </div>
  <div class="pace-pads">
    <Pad lever={:stop}><Icon name={icons.space}/></Pad>
    <Pad lever={:linger}><Icon name={icons.arrow_down}/></Pad>
    <Pad lever={:hurry}><Icon name={icons.arrow_up}/></Pad>
  </div>
}

view Pad(lever: Lever, children: view()) {
  <LeverButton lever={lever} class="plain panel" tabindex="-1">
    children()
    {lever.label}
  </LeverButton>
}
