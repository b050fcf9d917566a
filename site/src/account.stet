// The guide's account of a treatment.
import ./field_notes { field_marks, habitat }
import ./house_style { Treatment }

pub view FieldNotes(treatment: Treatment) {
  <dl class="field-notes">
    <dt>"Field marks"</dt>
    <dd>{field_marks(treatment)}</dd>
    <dt>"Habitat"</dt>
    <dd>{habitat(treatment)}</dd>
  </dl>
}
