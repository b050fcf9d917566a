// One specimen at a larger size, with the guide's account of it.
import icons { Icon }
import widgets/dialog
import ./account { Account }
import ./drawing { Specimen }
import ./house_style { Treatment }
import ./lettered { rows_for }

pub view CloserLook(treatment: Treatment, on.close) {
  <dialog.Dialog class="closer-look" aria-label={treatment.title} on.close={on.close()}>
    <div class="contents">
      <header>
        <h2><b>{treatment.number()}</b> " {treatment.title}"</h2>
        <button class="ghost icon" aria-label="Close" on.click={on.close()}>
          <Icon name={icons.x}/>
        </button>
      </header>
      <Specimen treatment={treatment} rows={rows_for(treatment)}/>
      <Account treatment={treatment}/>
    </div>
  </dialog.Dialog>
}
