// The shelf, with a card for each set that's on it.
import browser
import icons { Icon }
import uploads
import widgets/dialog
import widgets/toasts
import ../rules/dice { Die }
import ../rules/shelf { DiceSet, Refusal, longest_name, most_sets, suggested_name }
import ./arrow { BriefScore }
import ./circle { headline }
import ./portrait { Snapshot }
import ./session
import ./set_text { file_text }
import ./shelving

fn words_for(refusal: Refusal) -> Text {
  match refusal {
    :already_kept(name) => "Those dice are already on the shelf, as “{name}”."
    :full => "The shelf is full, with {most_sets} sets. Remove one first."
    :blank_name => "A set needs a name, and spaces alone won't do."
    :long_name => "That name is too long. The most is {longest_name} characters."
    :name_taken(name) => "Another set is already called “{name}”."
    :no_room => "This browser has no room to store that, so nothing has changed."
    :gone => "That set has been removed or damaged, so it can't be renamed."
    :not_a_set => "That file isn't a set of dice, or isn't all there."
    :unsound(die) =>
      "That file can't be used, since its {die.label} isn't a shape that the putty can take."
  }
}

// Why Keep or Open last refused.
var latest = Notice {}

pub view Shelf() {
  // The id of the set that's being renamed, and the name that it had.
  var renaming: (Text, Text)? = none

  <section class="shelf" aria-labelledby="shelf">
    <h2 id="shelf" tabindex="-1">
      "Shelf " <small>"{shelving.places.size} of {most_sets} sets"</small>
    </h2>
    <Keeper/>
    if shelving.places.is_empty() {
      <p class="muted">
        "Nothing is here yet. Keep some dice, and you can take them down again later."
      </p>
    } else {
      <ul>
        for place in shelving.places {
          if place.set is some(set) {
            <Card id={place.id} set={set} on.rename={@renaming = (place.id, set.name)}/>
          } else {
            <DamagedCard id={place.id}/>
          }
        }
      </ul>
    }
  </section>
  if @renaming is some((id, name)) {
    <Renamer id={id} name={name} on.close={@renaming = none}/>
  }
}

view Keeper() {
  // Until something is typed, the field has the suggestion.
  var typed: Text? = none

  live name = @typed else suggested_name(shelving.places)

  fn keep() {
    kept = shelving.keep(@name) catch Refusal(refusal) { return @latest.say(words_for(refusal)) }
    (@typed, @latest) = (none, Notice {})
    toasts.show("Kept “{kept}”.", kind: :success)
  }

  action open(file: File) {
    queue if running

    text = await Files.read_text(file) else return @latest.say(words_for(:not_a_set))
    opened = shelving.open(text) catch Refusal(refusal) { return @latest.say(words_for(refusal)) }
    @latest = Notice {}
    toasts.show("Put “{opened}” on the shelf.", kind: :success)
  }

  <form class="row" on.submit={keep()}>
    <label for="new-name">"Name for these dice"</label>
    <input
      id="new-name"
      autocomplete="off"
      value={@name}
      on.input={@typed = value}
      on.focus={if @typed is none { select_all(event) }}
    />
    <button class="primary"><Icon name={icons.archive}/>"Keep"</button>
    <uploads.FileButton multiple={false} on.files={for file in value { open(file) }}>
      <Icon name={icons.folder_open}/>"Open a file"
    </uploads.FileButton>
  </form>
  <Alert notice={@latest}/>
}

view Renamer(id: Str, name: Str, on.close) {
  var typed: Text = name
  var notice = Notice {}

  fn rename() {
    shelving.rename(id, @typed) catch Refusal(refusal) { return @notice.say(words_for(refusal)) }
    on.close()
  }

  <dialog.Dialog aria-labelledby="renaming" on.close={on.close()}>
    <h2 id="renaming">"Rename “{name}”"</h2>
    <form on.submit={rename()}>
      <label>
        "New name"
        <input autofocus autocomplete="off" value={edit @typed} on.focus={select_all(event)}/>
      </label>
      <Alert notice={@notice}/>
      <footer>
        <button type="button" on.click={on.close()}>"Cancel"</button>
        <button class="primary">"Rename"</button>
      </footer>
    </form>
  </dialog.Dialog>
}

fn select_all(event: BasicEvent) {
  if browser.event_of(event.handle)?.target?.as<HTMLInputElement>() is some(field) {
    field.select()
  }
}

// Why something was refused. Each refusal is counted, so that a repeat is announced again.
data Notice { words: Text = "", count: Int = 0 }

fn Notice.say(edit self, take words: Text) { self = Notice { words, count: @count + 1 } }

view Alert(notice: Notice) {
  if notice.count > 0 {
    <p class="refusal" role="alert" key={notice.count}>{notice.words}</p>
  }
}

// `title` is how the set is spoken of in a sentence.
action ask_to_remove(id: Text, title: Text) {
  skip if running

  detail = "This can't be undone."
  if not await dialog.confirm(
    "Remove {title}?",
    detail: detail,
    accept: "Remove",
    is_destructive: true,
  ) {
    return
  }

  if shelving.remove(id) {
    @latest = Notice {}
    toasts.show("Removed {title}.")
    Window.focus("shelf")
  } else {
    toasts.show("This browser wouldn't remove {title}.", kind: :error)
  }
}

view Card(id: Str, set: DiceSet, on.rename) {
  live is_current = set.shapes == session.game.shapes

  fn take_down() {
    if session.take_down(set.shapes) { toasts.show("Took down “{set.name}”.") }
  }

  fn save() { Files.download(File([file_text(set)], "{set.name}.json")) }

  <li class.current={@is_current}>
    <h3>{set.name}</h3>
    if @is_current { <p class="badge primary">"Current dice"</p> }
    <Snapshot shapes={set.shapes} label="The dice of {set.name}"/>
    <div class="figures">
      if set.figures is some(figures) {
        <p class="headline">{headline(figures.standing, true)}</p>
        for die in Die.all { <BriefScore die={die} duel={figures.duels[Int(die)]}/> }
      } else {
        <p class="muted">"not measured yet"</p>
      }
    </div>
    <footer>
      <button class="small" aria-label="Take down {set.name}" on.click={take_down()}>
        "Take down"
      </button>
      <button class="small ghost" aria-label="Save {set.name} as a file" on.click={save()}>
        "Save"
      </button>
      <button class="small ghost" aria-label="Rename {set.name}" on.click={on.rename()}>
        "Rename"
      </button>
      <button
        class="small ghost"
        aria-label="Remove {set.name}"
        on.click={ask_to_remove(id, "“{set.name}”")}
      >
        "Remove"
      </button>
    </footer>
  </li>
}

view DamagedCard(id: Str) {
  <li class="damaged">
    <h3><Icon name={icons.triangle_alert}/>"Damaged set"</h3>
    <p>"This set was damaged in the browser's storage, and can only be removed."</p>
    <footer>
      <button
        class="small"
        aria-label="Remove the damaged set"
        on.click={ask_to_remove(id, "the damaged set")}
      >
        "Remove"
      </button>
    </footer>
  </li>
}
