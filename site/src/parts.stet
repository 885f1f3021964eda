// Small pieces that several screens draw.
import locale
import time
import ../../src/model { Post }

// A leaf from a calendar. The date is always written beside it, so a screen reader skips this.
pub view DateTile(date: time.Date) {
  <span class="date-tile" aria-hidden="true">
    <span>{locale.date(date, :short_month)}</span>
    <b>"{date.day}"</b>
  </span>
}

pub fn offices(attending: [Post]) -> Text { attending.map(post => Text(post.office)).join(", ") }
