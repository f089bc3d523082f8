{"rounds":[{"date":"2026-09-01","events":[{"applicant":"U1","change":{"offered":{"quota":{"course":"MED","category":"merit"},"status":{"pending":"2026-09-08"},"replaced":[],"letters":[{"course":"MED","date":"2026-09-01"}]}}},{"applicant":"U3","change":{"offered":{"quota":{"course":"ECO","category":"merit"},"status":{"pending":"2026-09-08"},"replaced":[],"letters":[{"course":"ECO","date":"2026-09-01"}]}}},{"applicant":"U2","change":{"offered":{"quota":{"course":"LAW","category":"merit"},"status":{"pending":"2026-09-08"},"replaced":[],"letters":[{"course":"LAW","date":"2026-09-01"}]}}}]},{"date":"2026-09-09","events":[{"applicant":"U3","change":{"replied":[{"accept":"ECO"},"2026-09-02","applied"]}},{"applicant":"U1","change":{"lapsed":["MED","2026-09-08"]}},{"applicant":"U2","change":{"lapsed":["LAW","2026-09-08"]}},{"applicant":"U1","change":{"offered":{"quota":{"course":"PHM","category":"merit"},"status":{"pending":"2026-09-16"},"replaced":[],"letters":[{"course":"PHM","date":"2026-09-09"}]}}},{"applicant":"U2","change":{"offered":{"quota":{"course":"ART","category":"merit"},"status":{"pending":"2026-09-16"},"replaced":[],"letters":[{"course":"ART","date":"2026-09-09"}]}}}]},{"date":"2026-09-11","events":[{"applicant":"U3","change":{"replied":["withdraw","2026-09-10","applied"]}},{"applicant":"U2","change":{"moved_up":["ART",{"quota":{"course":"ECO","category":"merit"},"status":{"pending":"2026-09-18"},"replaced":["ART"],"letters":[{"course":"ART","date":"2026-09-09"},{"course":"ECO","date":"2026-09-11"}]}]}}]},{"date":"2026-09-19","events":[{"applicant":"U1","change":{"replied":[{"decline":"PHM"},"2026-09-17","applied"]}},{"applicant":"U2","change":{"lapsed":["ECO","2026-09-18"]}},{"applicant":"U1","change":"dropped"},{"applicant":"U2","change":"dropped"}]}],"standings":{"U1":{"declined":["PHM"],"lapsed":[{"course":"MED","reply_by":"2026-09-08","replaced":[],"letters":[{"course":"MED","date":"2026-09-01"}]}],"has_withdrawn":false,"reopened":[],"late_acceptances":[],"silence":"dropped","declined_after_lapse":[{"quota":{"course":"PHM","category":"merit"},"status":{"pending":"2026-09-16"},"replaced":[],"letters":[{"course":"PHM","date":"2026-09-09"}]}]},"U3":{"declined":[],"lapsed":[],"has_withdrawn":true,"reopened":[],"late_acceptances":[],"declined_after_lapse":[]},"U2":{"declined":[],"lapsed":[{"course":"LAW","reply_by":"2026-09-08","replaced":[],"letters":[{"course":"LAW","date":"2026-09-01"}]},{"course":"ECO","reply_by":"2026-09-18","replaced":["ART"],"letters":[{"course":"ART","date":"2026-09-09"},{"course":"ECO","date":"2026-09-11"}]}],"has_withdrawn":false,"reopened":[],"late_acceptances":[],"silence":"dropped","declined_after_lapse":[]}}}