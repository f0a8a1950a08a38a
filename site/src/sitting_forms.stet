// The dialogs in which a coordinator adds a sitting or edits one.
import editing { Draft }
import ../../share/exams { Sitting, SittingDetails }
import ../../src/sittings
import ./form_parts { FormButtons, FormDialog, LevelField }
import ./layout { Field }

// `like` is a sitting to start from, since one exam day usually has several levels and places.
pub view NewSittingDialog(like: SittingDetails?, on.close) {
  var draft =
    Draft<SittingDetails>.blank().preset((edit new) => if like is some(it) { new.set(it) })

  <FormDialog title="Add a sitting" on.close={on.close()}>
    <form
      edits={edit @draft}
      key={1}
      on.submit={
        _ = await Server.sittings.add(form)
        on.close()
      }
    >
      <SittingFields details={edit @draft}/>
      <FormButtons submit="Add" on.cancel={on.close()}/>
    </form>
  </FormDialog>
}

pub view EditSittingDialog(sitting: Sitting, on.close) {
  var draft = Draft.of(sitting.details)

  <FormDialog title="Edit this sitting" on.close={on.close()}>
    <form
      edits={edit @draft}
      key={sitting.id}
      on.submit={
        await Server.sittings.update(sitting.id, form)
        on.close()
      }
    >
      <SittingFields details={edit @draft}/>
      <FormButtons submit="Save" on.cancel={on.close()}/>
    </form>
  </FormDialog>
}

view SittingFields(edit details: Draft<SittingDetails>) {
  <div class="fields">
    <Field label="Exam" value={edit @details.exam} placeholder="JLPT" required autofocus/>
    <LevelField label="Level it certifies" level={edit @details.level}/>
    <Field label="Place" value={edit @details.place} placeholder="Manila" required/>
  </div>
  <div class="fields">
    <Field label="Last day to register" type="date" value={edit @details.closes_on} required/>
    <Field label="Exam day" type="date" value={edit @details.held_on} required/>
    <Field label="Results day" type="date" value={edit @details.results_on} required/>
  </div>
}
