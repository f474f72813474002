// Shows the camp's latest news in the sky, which is empty above the foot of the hill.
import extra/tui { Frame }
import ./camp { Camp, News }
import ./captions
import ./picture { rgb }

const max_rows = 3
const days_shown = 6

pub fn recent(camp: Camp) -> List<News> {
  camp.news.last_items(max_rows).filter(item => camp.day - item.day < days_shown)
}

pub fn draw(edit frame: Frame, items: [News]) {
  for row, item in items {
    background = if item.is_alarming { rgb(0xa82020) } else { rgb(0x20242c) }
    frame.put(first_column(item, frame), row, " {item.text} ", captions.style_on(background))
  }
}

// An item runs from here to the frame's right edge.
pub fn first_column(item: News, frame: Frame) -> Int { frame.columns - item.text.char_count() - 2 }
