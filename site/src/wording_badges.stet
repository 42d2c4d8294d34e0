// The badges for screens that new wording has put at risk, or out of date.
import ../../share/board { Board, Language, ScreenId }
import ../../share/marks

// For a language's card and its page. A zero is left off.
pub view WordingCounts(board: Board, language: Language) {
  live at_risk = marks.at_risk_count(board, language)
  live out_of_date = language.out_of_date.size

  if @at_risk > 0 or @out_of_date > 0 {
    <p class="row wording-counts">
      if @at_risk > 0 { <span class="badge warning">"{@at_risk} at risk"</span> }
      if @out_of_date > 0 {
        <span class="badge danger">"{@out_of_date} out of date"</span>
      }
    </p>
  }
}

// This draws nothing unless the screen is out of date. The note is its latest shipped change's.
pub view OutOfDateLabel(board: Board, language: Language, screen_id: ScreenId) {
  if language.out_of_date.has(screen_id) and board.wording(screen_id) is some(wording) {
    <p class="out-of-date">
      <span class="badge danger">"Out of date"</span>
      " " <small class="muted">{wording.note}</small>
    </p>
  }
}
