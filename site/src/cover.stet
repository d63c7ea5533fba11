// The title above the sign-in form, with a picture of a season that's being filled.

// Each column's height, and how much of that is signed and could be, as percentages.
const season = [
  (35, 60, 0), (55, 80, 0), (80, 100, 0), (100, 100, 0), (100, 100, 0), (100, 100, 0),
  (100, 85, 15), (100, 55, 45), (100, 25, 60), (80, 0, 70), (55, 0, 45), (35, 0, 0),
]

pub view Cover() {
  <div class="cover">
    <div class="season" aria-hidden="true">
      for i, (height, signed, filled) in season key i {
        <div class="part short" style.height="{height}%">
          <div class="part signed" style.height="{signed}%"></div>
          <div class="part filled" style.height="{filled}%"></div>
        </div>
      }
    </div>
    <hgroup>
      <h1>"Local Strawberries Every Week"</h1>
      <p>"The produce department's book of growers."</p>
    </hgroup>
  </div>
}
