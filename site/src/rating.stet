// A row of three stars, with those that were earned filled in.
import icons { Icon }
import ./game { Stars }

pub view Rating(stars: Stars) {
  <span class="stars" role="img" aria-label="{stars} of 3 stars">
    for star in 0..3 {
      <span class.earned={star < stars}><Icon name={icons.star}/></span>
    }
  </span>
}
