// The small pieces that every view shares: the squares that stand for clauses and verdicts, and
// sentences with stressed parts.
import ../rules/verdict { Verdict }
import ../wording

// Green and amber are left out, since they mean permitted and unsure.
const hues = [25, 250, 315, 195, 55, 280, 350, 220, 10, 265, 330, 180]

pub view ClauseMark(at: Size, ...span) {
  <span class="mark lettered" style.--hue={hues[at % hues.size]} ...>{wording.letter(at)}</span>
}

// A corner of the square is turned down if the pair's ancestry is partly unknown.
pub view VerdictMark(verdict: Verdict, is_flagged: Bool = false) {
  match verdict {
    :permitted => <span class="mark permitted" class.flagged={is_flagged}><Pod/></span>
    :unsure(at) => <span class="mark unsure" class.flagged={is_flagged}>
      "{wording.letter(at)}?"
    </span>
    :ruled_out(at) => <ClauseMark at={at} class.flagged={is_flagged}/>
  }
}

pub view Pod() {
  <svg viewBox="0 0 24 24" aria-hidden="true">
    <g
      transform="rotate(32 12 12)"
      fill="none"
      stroke="currentColor"
      stroke-width="1.5"
      stroke-linecap="round"
      stroke-linejoin="round"
    >
      <path d="M12 .5V3c4.5.5 6.5 4.5 6.5 8.5 0 5.5-4 9-6.5 12-2.5-3-6.5-6.5-6.5-12C5.5 7.5 7.5 3.5 12 3"/>
      <path d="M12 3c-3 4-3 13 0 20M12 3c3 4 3 13 0 20" stroke-width="1.1"/>
    </g>
  </svg>
}

pub view Sentence(text: Str) {
  for at, part in text.split('*').list() key at {
    if at % 2 == 1 { <strong>{part}</strong> } else { {part} }
  }
}
