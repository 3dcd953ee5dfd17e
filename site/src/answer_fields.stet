// The fields of an answer, and what a cleared one leaves among them.
import editing { Draft }
import widgets/menus
import ../../share/ages
import ../../share/exceptions { Exception, NoteText }
import ../../share/rulings { Limit, Limits }
import ../../src/children { Child }
import ./layout { Field }
import ./wording

// `whose` ends each label for a screen reader, which would otherwise hear several alike.
pub view AgeFields(
  edit limits: Draft<Limits>,
  edit note: Draft<NoteText>,
  whose: Str = "",
  autofocus: Bool = false,
) {
  <div class="fields">
    <LimitField
      label="With an adult"
      aria-label="With an adult{whose}"
      limit={edit @limits.with_adult}
      autofocus={autofocus}
    />
    <LimitField label="Alone" aria-label="Alone{whose}" limit={edit @limits.alone}/>
    <div class="wide">
      <Field
        label="Note for the nanny"
        aria-label="Note for the nanny{whose}"
        value={edit @note}
        placeholder="Optional"
        autocomplete="off"
      />
    </div>
  </div>
}

view LimitField(label: Str, edit limit: Draft<Limit>, ...select) {
  live choices = ages.all().map(age => Limit.from(age)) + [Limit.not_ever]

  <div>
    <label>
      {label}
      <select value={edit @limit} required ...>
        <option value="">"Choose…"</option>
        for choice in @choices key choice {
          <option value="{choice}">{wording.limit(choice)}</option>
        }
      </select>
    </label>
  </div>
}

pub view ClearedNote(note: Str, on.reuse) {
  <div class="cleared-note row">
    <p>
      "Before the question was reworded, your note was " <span class="note">"“{note}”"</span>
    </p>
    <button type="button" class="small" on.click={on.reuse()}>"Use this note again"</button>
  </div>
}

pub view ExceptionFields(
  edit exception: Draft<Exception>,
  children: [Child],
  autofocus: Bool,
  on.remove,
) {
  live name = children.first_where(it => it.id == @exception.child_id.text())?.details.name
    else "a child who was removed"

  <fieldset class="exception">
    <legend>"Exception for {@name}"</legend>
    <AgeFields
      limits={edit @exception.limits}
      note={edit @exception.note}
      whose=" for {@name}"
      autofocus={autofocus}
    />
    <button
      type="button"
      class="ghost small"
      aria-label="Remove exception for {@name}"
      on.click={on.remove()}
    >
      "Remove exception"
    </button>
  </fieldset>
}

// `on.except` is sent the id of the child who is picked.
pub view ExceptionMenu(children: [Child], on.except: Text) {
  <menus.Menu class="ghost">
    view label() { "Add an exception" }
    for child in children {
      <menus.MenuItem class="has-name" on.click={on.except(child.id)}>
        "For {child.details.name}"
      </menus.MenuItem>
    }
  </menus.Menu>
}

// The box isn't in the draft, and isn't stored, so a tick can't outlast the reminder that it was
// for.
pub view Reminder(child: Child, on.except) {
  live name = child.details.name

  <fieldset class="exception reminder">
    <legend>"You had an exception for {@name}"</legend>
    <p>"It was cleared with your last answer, so decide again."</p>
    <div class="row">
      <button type="button" class="has-name" on.click={on.except()}>
        "Make an exception for {@name}"
      </button>
      <label>
        <input type="checkbox" name="need_none" value={child.id} data-never-store=""/>
        "{@name} needs no exception"
      </label>
    </div>
  </fieldset>
}
