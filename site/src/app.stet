import ./drawing { Specimen }
import ./house_style { Treatment }
import ./lettering { letter }
import ./specimen { slant_of }

var wording = "Is anybody still down there?"

view Page() {
  <main>
    <h1>"Which Balloon Is This?"</h1>
    <label>"The line" <textarea value={edit @wording}></textarea></label>
    <div class="sheet">
      for treatment in Treatment.all {
        <Specimen treatment={treatment} rows={letter(@wording, slant_of(treatment))}/>
      }
    </div>
  </main>
}
