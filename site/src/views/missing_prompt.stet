// Asks for the water level or the total that a screen needs, with that screen's reason.
import ../rules/logbook { Visit }

pub view MissingPrompt(visit: Visit, why_level: Str, why_total: Str, on.measure, on.edit) {
  if visit.level is none {
    <h2>"This visit has no water level"</h2>
    <p>{why_level}</p>
    <button on.click={on.edit()}>"Enter the water level"</button>
  } else {
    <h2>"This measurement isn't finished"</h2>
    <p>{why_total}</p>
    <button on.click={on.measure()}>"See what's missing"</button>
  }
}
