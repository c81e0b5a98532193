// The small pieces that every view shares: the squares that stand for clauses and verdicts, and
// sentences with stressed parts.
import ../rules/relatedness { Relatedness, whole }
import ../rules/verdict { Verdict }
import ../wording

// Neighbouring clauses get hues that are far apart. Amber is kept for what's unsure.
const hues = [25, 250, 315, 195, 120, 280, 350, 220, 10, 265, 330, 180]

pub view ClauseMark(at: Size, ...span) {
  <span class="mark lettered" style.--hue={hues[at % hues.size]} ...>{wording.letter(at)}</span>
}

// A corner of the square is turned down if the pair's ancestry is partly unknown. The flag has no
// default, so that no view can leave it out by mistake.
pub view VerdictMark(verdict: Verdict, is_flagged: Bool) {
  match verdict {
    :permitted => <span class="mark permitted" class.flagged={is_flagged}><Pod/></span>
    :unsure(at) => <span class="mark unsure" class.flagged={is_flagged}>
      "{wording.letter(at)}?"
    </span>
    :ruled_out(at) => <ClauseMark at={at} class.flagged={is_flagged}/>
  }
}

// The square darkens as the trees get closer, until they're as close as siblings.
pub view RelatednessMark(related: Relatedness) {
  live depth = min(100, related.share() * 200 / whole)
  live figure = wording.how_related_briefly(related)

  <span
    class="mark shaded"
    class.deep={@depth >= 65}
    class.long={@figure.char_count() > 3}
    class.flagged={related.is_flagged()}
    class.unsure={related == :at_least(0)}
    style.--depth="{@depth}%"
  >
    {@figure}
  </span>
}

view Pod() {
  <svg viewBox="-12 -12 24 24" aria-hidden="true"><PodShape/></svg>
}

// A cocoa pod that's 24 units long, centered on the origin.
pub view PodShape() {
  <g class="pod" transform="rotate(32)">
    <path d="M-1-12h2v2.2c3.8 1 5.3 4.8 5.3 8.8 0 6-3.3 9.5-6.3 13-3-3.5-6.3-7-6.3-13 0-4 1.5-7.8 5.3-8.8z"/>
    <path class="ribs" d="M0-8V9.5M-2-7.5c-2.2 4-2 9.5 0 14M2-7.5c2.2 4 2 9.5 0 14"/>
  </g>
}

pub view Sentence(text: Str) {
  for at, part in text.split('*').list() key at {
    if at % 2 == 1 { <strong>{part}</strong> } else { {part} }
  }
}
