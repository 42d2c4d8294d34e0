// How a language is warned of new wording.
import ../../share/board { Board, Language }
import ../../share/shipping

// For a language's card and its page. A zero is left off.
pub view WarningCounts(board: Board, language: Language) {
  live at_risk = shipping.at_risk_count(board, language)

  if @at_risk > 0 {
    <p class="row warning-counts"><span class="badge warning">"{@at_risk} at risk"</span></p>
  }
}
