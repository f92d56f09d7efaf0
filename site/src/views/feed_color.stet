// style.css has a color for each of these classes. Many more would be hard to tell apart.
const classes: List<Literal> = [
  "feed-0", "feed-1", "feed-2", "feed-3", "feed-4", "feed-5", "feed-6", "feed-7",
]

// The class that gives a feed its color wherever it's shown. A long list starts the colors again.
pub fn feed_color(position: Int) -> Literal { classes[position % classes.size] }
