// The fields in which a time is typed, singly, on a sheet or as an amendment.
import ../../share/sprints { Event, Tenths, how_to_type_a_time, max_tailwind, read_seconds }
import ./layout { Field }

pub view MeetFields(edit sprint: Event) {
  <Field label="Meet" name="meet" required/>
  <Field label="Race date" name="date" type="date" required/>
  <label>
    "Event"
    <select name="event" value={edit @sprint}>
      for choice in Event.all { <option value={choice.name}>{choice.title}</option> }
    </select>
  </label>
}

// A phone's decimal keypad has no minus sign, so this has an ordinary keyboard.
pub view WindField(edit typed: Text) {
  <Field label="Wind in m/s" name="wind" autocomplete="off" required value={edit @typed}/>
}

pub view Advice(sprint: Event, typed_wind: Str) {
  if not sprint.measures_wind {
    <p class="muted">
      "Round up to the hundredth, as in 62.35 or 1:02.35. Wind isn't measured over a full lap."
    </p>
  } else if Tenths.read(typed_wind.trim()) is some(wind) and wind > max_tailwind {
    <p class="alert warning">
      "That's over +{max_tailwind} m/s. The time can be listed, but it can't be a record."
    </p>
  } else {
    <p class="muted">
      "Round up to the hundredth, as in 11.42. Give a headwind a minus sign, as in -0.6."
    </p>
  }
}

// The form reads plain seconds by itself, and is handed the seconds of a time that has minutes.
pub view SecondsField(sprint: Event, at_first: Text = "") {
  var typed = at_first
  live has_minutes = @typed.has(':')

  <Field
    label="Time in seconds"
    name="seconds"
    inputmode={keyboard_for(sprint)}
    autocomplete="off"
    required
    value={edit @typed}
    form-value={if @has_minutes and read_seconds(@typed) is some(seconds) { "{seconds}" }}
    form-problem={if @has_minutes and read_seconds(@typed) is none { how_to_type_a_time }}
  />
}

// A phone's decimal keypad has no colon.
pub table keyboard_for(sprint: Event) -> Literal {
  :m400 => "text"
  else  => "decimal"
}
