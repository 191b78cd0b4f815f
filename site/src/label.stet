// Shows a label, with its formula in bold and then its place. Whatever draws it sets the fonts.
import ./rules/change { Change }
import ./rules/wording { formula }

pub view Label(change: Change) {
  <b>{formula(change)}</b>
  <span class="where">" {change.place.wording}"</span>
}
