{"rules":{"stations":["Shibuya","Meguro","自由が丘"],"categories":{"umbrella":{"personal_information":false,"to_central_within":"2 days","owner_period":"14 days","finder_period":"7 days","disposal_route":"sale"},"bag":{"personal_information":false,"to_central_within":"3 days","owner_period":"3 months","finder_period":"2 months","disposal_route":"donation"},"book":{"personal_information":false,"to_central_within":"3 days","owner_period":"3 months","finder_period":"2 months","disposal_route":"donation"},"food":{"personal_information":false,"owner_period":"1 day","disposal_route":"waste"},"wallet":{"personal_information":false,"to_central_within":"1 day","to_police_within":"7 days","owner_period":"3 months","finder_period":"2 months","disposal_route":"sale"},"id-card":{"personal_information":true,"to_police_within":"7 days","owner_period":"3 months","disposal_route":"shredding"}}},"finds":[{"number":1,"intake":{"on":"2026-04-01","station":"Shibuya","finder":"Sato"},"objects":[{"tag":"1","label":{"category":"bag","description":"school bag"},"rule":{"personal_information":false,"to_central_within":"3 days","owner_period":"3 months","finder_period":"2 months","disposal_route":"donation"},"deadlines":{"central":"2026-04-04","owner":"2026-07-01","finder":"2027-02-01"},"trail":[{"on":"2026-04-01","place":"Shibuya"},{"on":"2026-04-04","place":"central"}],"is_waived":false,"found_in":[],"carrier":0},{"tag":"1.1","label":{"category":"bag","description":"pouch"},"rule":{"personal_information":false,"to_central_within":"3 days","owner_period":"3 months","finder_period":"2 months","disposal_route":"donation"},"deadlines":{"central":"2026-04-04","owner":"2026-07-01","finder":"2027-02-01"},"trail":[{"on":"2026-04-01","place":"Shibuya"},{"on":"2026-04-04","place":"central"}],"is_waived":false,"outcome":{"ending":"returned","to":"Suzuki","on":"2026-12-02"},"found_in":[0],"carrier":1},{"tag":"1.2","label":{"category":"book","description":"atlas"},"rule":{"personal_information":false,"to_central_within":"3 days","owner_period":"3 months","finder_period":"2 months","disposal_route":"donation"},"deadlines":{"central":"2026-04-04","owner":"2026-07-01","finder":"2027-02-01"},"trail":[{"on":"2026-04-01","place":"Shibuya"},{"on":"2026-04-04","place":"central"}],"is_waived":false,"outcome":{"ending":"returned","to":"Suzuki","on":"2026-12-02"},"found_in":[0,1],"carrier":1},{"tag":"1.3","label":{"category":"id-card","description":"pass"},"rule":{"personal_information":true,"to_police_within":"7 days","owner_period":"3 months","disposal_route":"shredding"},"deadlines":{"police":"2026-04-08","owner":"2026-07-01"},"trail":[{"on":"2026-04-01","place":"Shibuya"},{"on":"2026-04-08","place":"police"}],"is_waived":false,"found_in":[0],"carrier":3},{"tag":"1.4","label":{"category":"book","description":"comic"},"rule":{"personal_information":false,"to_central_within":"3 days","owner_period":"3 months","finder_period":"2 months","disposal_route":"donation"},"deadlines":{"central":"2026-04-04","owner":"2026-07-01","finder":"2026-09-01"},"trail":[{"on":"2026-04-01","place":"Shibuya"},{"on":"2026-04-04","place":"central"}],"is_waived":false,"found_in":[0],"carrier":0}],"claims":[{"id":"1-c1","tag":"1","claimant":"Tanaka","lodged_on":"2026-04-02","status":{"dismissed":"2026-12-01"}},{"id":"1-c2","tag":"1.1","claimant":"Suzuki","lodged_on":"2026-04-09","status":{"upheld":"2026-04-10"}}],"last_entry_on":"2026-12-03"}]}