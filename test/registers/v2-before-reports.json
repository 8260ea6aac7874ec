{"stet_version":2,"rules":{"stations":["Shibuya","Meguro","自由が丘"],"categories":{"umbrella":{"personal_information":false,"to_central_within":"2 days","owner_period":"14 days","finder_period":"7 days","disposal_route":"sale"},"bag":{"personal_information":false,"to_central_within":"3 days","owner_period":"3 months","finder_period":"2 months","disposal_route":"donation"},"book":{"personal_information":false,"to_central_within":"3 days","owner_period":"3 months","finder_period":"2 months","disposal_route":"donation"},"food":{"personal_information":false,"owner_period":"1 day","disposal_route":"waste"},"wallet":{"personal_information":false,"to_central_within":"1 day","to_police_within":"7 days","owner_period":"3 months","finder_period":"2 months","disposal_route":"sale"},"id-card":{"personal_information":true,"to_police_within":"7 days","owner_period":"3 months","disposal_route":"shredding"}}},"finds":[{"number":1,"intake":{"on":"2026-04-01","station":"Shibuya","finder":"Sato"},"objects":[{"tag":"1","label":{"category":"bag","description":"red"},"rule":{"personal_information":false,"to_central_within":"3 days","owner_period":"3 months","finder_period":"2 months","disposal_route":"donation"},"deadlines":{"central":"2026-04-04","owner":"2026-07-01","finder":"2026-09-01"},"trail":[{"on":"2026-04-01","place":"Shibuya"}],"is_waived":false,"found_in":[],"carrier":0},{"tag":"1.1","label":{"category":"wallet","description":"brown"},"rule":{"personal_information":false,"to_central_within":"1 day","to_police_within":"7 days","owner_period":"3 months","finder_period":"2 months","disposal_route":"sale"},"deadlines":{"central":"2026-04-02","police":"2026-04-08","owner":"2026-07-01","finder":"2026-09-01"},"trail":[{"on":"2026-04-01","place":"Shibuya"}],"is_waived":false,"found_in":[0],"carrier":1}],"claims":[{"id":"1-c1","tag":"1","claimant":"Tanaka","lodged_on":"2026-04-01","status":{"dismissed":"2026-04-01"}}],"last_entry_on":"2026-04-01"}],"past_rules":[]}