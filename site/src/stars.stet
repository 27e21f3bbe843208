// A row of stars, of which the first `count` are lit.
import ./rating { max_stars }

pub view Stars(count: Int) {
  <span class="stars" role="img" aria-label={count.with_noun("star")}>
    for star in 1..=max_stars { <span class.earned={star <= count}>"★"</span> }
  </span>
}
