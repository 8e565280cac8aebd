// The list of valves, and the forms that change it.
import icons { Icon }
import extra/tree_view
import extra/tree_view/movable
import extra/viewers/trees
import widgets/dialog
import widgets/toasts
import ../jobs
import ../rules/job { Job, Refusal }
import ../rules/pipework { Pipework, Valve }

// `closed` has the ids of the valves that are closed now.
pub view ValveList(valves: List<Valve>, closed: List<Int>) {
  var editing: Int? = none

  if valves.is_empty() {
    <div class="empty">
      <p>"List each valve that you can close, starting with those nearest the meter."</p>
      <button on.click={jobs.change(it => it.list_typical_house())}>
        "Start from a typical house"
      </button>
    </div>
  } else {
    <p class="muted">
      "Each valve sits under the one that feeds it. Pick one to edit or remove it, or drag it to move it."
    </p>
    <ValveTree valves={valves} on.choose={@editing = value}/>
  }
  <ValveForm valves={valves}/>
  if valves.first_where(it => it.id == @editing) is some(valve) {
    <dialog.Dialog aria-label="Edit a valve" on.close={@editing = none}>
      <h2>"Edit {valve.name}"</h2>
      <ValveForm
        key={valve.id}
        valves={valves}
        edited={valve}
        is_closed={closed.has(valve.id)}
        on.done={@editing = none}
      />
    </dialog.Dialog>
  }
}

view ValveTree(valves: List<Valve>, on.choose: Int?) {
  live outline = trees.from_records(
    valves,
    valve => trees.Item { id: "{valve.id}", label: valve.name },
    valve => valve.fed_by.map(it => "{it}"),
  )

  live ids = valves.map(valve => "{valve.id}")
  var open: List<Text> = @ids
  var selected: Text? = none
  live tree = tree_view.tree(
    @outline,
    selected: @selected,
    open: @open,
    selects_branches: true,
    on.select: @selected = value,
    on.open: @open = value,
  )

  // A valve that has just been added or moved should be in sight.
  task unfold {
    restart on valves

    @open = @ids
  }

  // The tree shows the buttons of the row that's under the pointer. A finger only gets there by
  // landing, and would press a button that it couldn't see, so it's given just the picked row's.
  var is_touched = false

  <div
    on.pointerover={if event.touch or event.pen { @is_touched = true }}
    on.pointermove={if not event.touch and not event.pen { @is_touched = false }}
    on.keyup={@is_touched = false}
  >
    <movable.Movable tree={@tree} label="Valves" into_leaves on.move={make_move(value)}>
      view buttons(row) {
        if row.is_selected == true or not @is_touched {
          <button
            class="ghost icon"
            aria-label="Edit {row.label}"
            on.click={on.choose(valve_id(row.id))}
          >
            <Icon name={icons.pencil}/>
          </button>
          <button
            class="ghost icon"
            aria-label="Remove {row.label}"
            on.click={await ask_to_remove(valve_id(row.id), row.label)}
          >
            <Icon name={icons.trash_2}/>
          </button>
        }
      }
    </movable.Movable>
  </div>
}

fn valve_id(row_id: Str) -> Int { row_id.to_int() else panic("a row's id is its valve's") }

fn ask_to_remove(id: Int, name: Str) {
  job = jobs.current else return
  job.check_removable(id) catch refusal { return refuse(refusal) }

  detail = "It will be gone for good, and the report may change."
  if await dialog.confirm("Remove {name}?", detail, accept: "Remove", is_destructive: true) {
    // Another tab may have given this id to a valve that he wasn't asked about.
    attempt(it => if it.valves.any(valve => valve.id == id and valve.name == name) {
      it.remove_valve(id)
    })
  }
}

fn make_move(move: movable.Move) {
  id = valve_id(move.id)
  attempt(it => it.move_valve(id, move.parent?.to_int(), ahead_of: move.before?.to_int()))
}

fn attempt(make_change: fn(edit Job) fails Refusal) {
  jobs.change(make_change) catch refusal { refuse(refusal) }
}

fn refuse(refusal: Refusal) { toasts.show(refusal.message, kind: :warning) }

// Adds a valve, or changes the one that's `edited`.
view ValveForm(valves: List<Valve>, edited: Valve? = none, is_closed: Bool = false, on.done) {
  var name: Text = edited?.name else ""
  var fed_by: Int? = edited?.fed_by
  var problem: Refusal? = none

  // It's none until the box is pressed, so that a rename keeps a tick that another tab has made.
  var tick: Bool? = none
  live is_ticked = @tick else edited?.is_seized else false

  // The chosen feeder may have been removed since.
  live feeder = valves.first_where(it => it.id == @fed_by)?.id

  fn save() {
    (edited_id, typed, chosen, ticked) = (edited?.id, @name, @feeder, @tick)
    jobs.change(it => {
      if edited_id is some(id) {
        it.edit_valve(id, typed, chosen)
        if ticked is some(is_seized) { it.set_seized(id, is_seized) }
      } else {
        it.add_valve(typed, chosen)
      }
    }) catch refusal {
      @problem = refusal
      return
    }

    (@name, @fed_by, @problem) = ("", chosen, none)
    on.done()
  }

  <form on.submit={save()}>
    <label>
      "Valve name"
      <input placeholder="Such as Upstairs toilet" value={edit @name} on.input={@problem = none}/>
    </label>
    <label>
      "Fed by"
      <select value={@feeder} on.change={@fed_by = value}>
        <option value="">"The meter"</option>
        for valve in valves {
          if valve.id != edited?.id { <option value="{valve.id}">{valve.name}</option> }
        }
      </select>
    </label>
    if edited is not none {
      <div class="tick">
        <label>
          <input
            type="checkbox"
            checked={@is_ticked}
            disabled={is_closed and not @is_ticked}
            aria-describedby="tick-hint"
            on.change={(@tick, @problem) = (checked, none)}
          />
          "Won't close"
        </label>
        <small id="tick-hint" class="muted">
          if is_closed {
            {Refusal.is_closed.message}
          } else {
            "The hunt works around a valve that's ticked."
          }
        </small>
      </div>
    }
    <div class="row">
      if edited is none {
        <button><Icon name={icons.plus}/>"Add valve"</button>
      } else {
        <button class="primary">"Save"</button>
        <button type="button" on.click={on.done()}>"Cancel"</button>
      }
    </div>
    if @problem is some(problem) { <p class="danger" role="alert">{problem.message}</p> }
  </form>
}
