// Why sources can be gathered from the list of known faults. Only the prover uses this.
part of sources

proof fn sightings_stand_for_faults(audit: Audit, sightings: [Sighting], traces: Traces, id: Str) {
  require are_all_sightings(audit, sightings)

  claim every url: Text {
    shows_on(audit, traces, id, url) == reaches_page(sightings, traces, id, url)
  }

  claim is_known(audit, traces, id) == any sighting in sightings { mentions(traces, sighting, id) }
}
