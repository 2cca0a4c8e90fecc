// What the ranking and the search judge a mix by, which is kept in the browser.
import json { Json }
import storage

pub table Span | label: Str {
  week         | "Week"
  year         | "Year"
}

pub Span is Json

live choice = storage.slot("judge_by", Span.week)

pub live span = @choice.value
pub live is_by_year = @span == :year

pub fn judge_by(span: Span) { @choice.set(span) }
