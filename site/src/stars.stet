pub view Stars(count: Int, ...span) {
  <span class="stars" role="img" aria-label="{count} of 3 stars" ...>
    for star in 0..3 {
      <span class.won={star < count}>
        if star < count { "★" } else { "☆" }
      </span>
    }
  </span>
}
