{"rounds":[{"date":"2026-09-01","events":[{"applicant":"U1","change":{"offered":{"quota":{"course":"MED","category":"merit"},"status":{"pending":"2026-09-08"},"replaced":[]}}},{"applicant":"U2","change":{"offered":{"quota":{"course":"PHM","category":"merit"},"status":{"pending":"2026-09-08"},"replaced":[]}}}]},{"date":"2026-09-03","events":[{"applicant":"U2","change":{"replied":[{"decline":"PHM"},"2026-09-02","applied"]}},{"applicant":"U2","change":{"offered":{"quota":{"course":"BCH","category":"merit"},"status":{"pending":"2026-09-10"},"replaced":[]}}}]},{"date":"2026-09-09","events":[{"applicant":"U1","change":{"lapsed":["MED","2026-09-08"]}},{"applicant":"U1","change":{"offered":{"quota":{"course":"PHM","category":"merit"},"status":{"pending":"2026-09-16"},"replaced":[]}}}]},{"date":"2026-09-12","events":[{"applicant":"U1","change":{"replied":[{"decline":"PHM"},"2026-09-10","applied"]}},{"applicant":"U2","change":{"lapsed":["BCH","2026-09-10"]}},{"applicant":"U1","change":"dropped"},{"applicant":"U2","change":"dropped"}]}],"standings":{"U1":{"declined":["PHM"],"lapsed":[{"course":"MED","reply_by":"2026-09-08","replaced":[]}],"has_withdrawn":false,"reopened":[],"late_acceptances":[],"silence":"dropped"},"U2":{"declined":["PHM"],"lapsed":[{"course":"BCH","reply_by":"2026-09-10","replaced":[]}],"has_withdrawn":false,"reopened":[],"late_acceptances":[],"silence":"dropped"}}}
