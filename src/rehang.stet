// Finds a plot that can be reached from the rig that's up.
part of search

pub fn rehang(venue: Venue, rig: Rig) -> Plot {
  claim identical(result.venue, venue)

  var search = Search { venue, rig, choices: choices_from(venue, rig) }
  search.start_afresh().to_plot(venue, rig)
}
