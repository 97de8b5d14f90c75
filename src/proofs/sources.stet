// Why sources can be gathered from the list of known faults. Only the prover uses this.
part of sources

proof fn reports_stand_for_faults(audit: Audit, reports: [Report], traces: Traces, id: Str) {
  require are_all_reports(audit, reports)

  claim every url: Text {
    shows_on(audit, traces, id, url) == reaches_page(reports, traces, id, url)
  }

  claim is_known(audit, traces, id) == any report in reports { mentions(traces, report, id) }
}
