// The total of the clashes, and the button that lowers it.
import ./conductor
import ./studio

live total = studio.round.total(conductor.choirs_wanted)

pub view Sweetener() {
  <div class="sweetener">
    <p id="total">
      <strong>"{@total}"</strong> if @total == 1 { " clash in total" } else { " clashes in total" }
    </p>
  </div>
}
