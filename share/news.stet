// What a refusal tells someone whose page was behind. It carries these as its code, so that
// the page knows just what they've been told, whatever else has happened by the time it arrives.
import calls { CallError }
import json { Json }
import ./board { ChangeId, LanguageId, NamedLanguage, Screen, ScreenId, ScreenVersion }
import ./marks { Marks }

pub type News =
  | renamed(NamedLanguage)
  | reworded(ScreenVersion)
  | new_wording(screen_id: ScreenId, change_id: ChangeId?)
  | fallback(language_id: LanguageId, fallback: LanguageId?)
  | moved(now: Marks, moves: Int)
  | marked(Marks)
  | edited(Screen)
  | ended(ChangeId)  // It's no longer waiting.

pub News is Json

pub fn attach(refusal: CallError, news: List<News>) -> CallError {
  refusal.with_code(json.encode(news))
}

// This is empty for any other error, such as an outage.
pub fn told_by(error: CallError) -> List<News> {
  code = error.code else return []
  json.try_decode<List<News>>(code) else []
}
