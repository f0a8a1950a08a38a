// Pieces that several forms use.
import editing { Draft }
import widgets/dialog
import ../../share/exams { Level }

pub view FormDialog(title: Str, on.close, children: view()) {
  <dialog.AlertDialog class="form-dialog" aria-label={title} on.close={on.close()}>
    <h2>{title}</h2>
    children()
  </dialog.AlertDialog>
}

pub view FormButtons(submit: Str, on.cancel) {
  <footer>
    <button type="button" on.click={on.cancel()}>"Cancel"</button>
    <button class="primary">{submit}</button>
  </footer>
}

pub view LevelField(label: Str, edit level: Draft<Level>) {
  <div>
    <label>
      {label}
      <select value={edit @level} required>
        <option value="">"Choose…"</option>
        for choice in Level.all { <option value={choice.name}>{choice.label}</option> }
      </select>
    </label>
  </div>
}

pub view PastSwitch(edit is_on: Bool) {
  <label><input type="checkbox" role="switch" checked={edit @is_on}/>"Show past sittings"</label>
}
