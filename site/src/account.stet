// The guide's account of a treatment.
import icons { Icon }
import ./field_notes { field_marks, habitat }
import ./house_style { Treatment }
import ./saving { save_balloon }

pub view Account(treatment: Treatment) {
  <dl class="field-notes">
    <dt>"Field marks"</dt>
    <dd>{field_marks(treatment)}</dd>
    <dt>"Habitat"</dt>
    <dd>{habitat(treatment)}</dd>
  </dl>
  <button class="small" on.click={save_balloon(treatment)}>
    <Icon name={icons.download}/>"Save the balloon as SVG"
  </button>
}
