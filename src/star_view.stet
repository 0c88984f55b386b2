// Draws stars, with an outline for each one that's missing.
import extra/tui { Run, Style }
import ./progress { Stars, max_stars }

pub fn draw(stars: Stars) -> Run {
  Run { text: "★".repeat(stars) + "☆".repeat(max_stars - stars), style: Style { color: :yellow } }
}
