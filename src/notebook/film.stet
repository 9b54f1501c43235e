// The whole film.

// A browser loads the whole film before it plays, and hangs on one that's much longer than this.
pub const most_nights = 10
