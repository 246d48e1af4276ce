// How a guide stands: whether customers can see it, and what it can't yet tell apart.
import ../../src/publishing { LookAlikes }

pub view PublishedBadge(is_published: Bool) {
  <span class="badge" class.success={is_published}>
    if is_published { "Published" } else { "Draft" }
  </span>
}

const most_pairs_shown = 5

pub view LookAlikeWarning(pairs: [LookAlikes]) {
  <div class="alert warning">
    <div>
      <strong>"No check tells these faults apart"</strong>
      <ul>
        for i, pair in pairs[..min(pairs.size, most_pairs_shown)] key i {
          <li>"{pair.one} and {pair.other}"</li>
        }
        if pairs.size > most_pairs_shown {
          <li>{(pairs.size - most_pairs_shown).with_noun("more pair", "more pairs")}</li>
        }
      </ul>
    </div>
  </div>
}
