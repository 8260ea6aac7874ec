{"rules":{"stations":["Shibuya","Meguro","自由が丘"],"categories":{"umbrella":{"personal_information":false,"to_central_within":"2 days","owner_period":"14 days","finder_period":"7 days","disposal_route":"sale"},"bag":{"personal_information":false,"to_central_within":"3 days","owner_period":"3 months","finder_period":"2 months","disposal_route":"donation"},"book":{"personal_information":true,"to_central_within":"3 days","owner_period":"14 days","finder_period":"7 days","disposal_route":"shredding"},"food":{"personal_information":false,"owner_period":"1 day","disposal_route":"waste"},"wallet":{"personal_information":false,"to_central_within":"1 day","to_police_within":"7 days","owner_period":"3 months","finder_period":"2 months","disposal_route":"sale"},"id-card":{"personal_information":true,"to_police_within":"7 days","owner_period":"3 months","disposal_route":"shredding"}}},"finds":[{"number":1,"intake":{"on":"2026-04-01","station":"Shibuya"},"objects":[{"tag":"1","label":{"category":"bag","description":"school bag"},"rule":{"personal_information":false,"to_central_within":"3 days","owner_period":"3 months","finder_period":"2 months","disposal_route":"donation"},"deadlines":{"central":"2026-04-04","owner":"2026-07-01","finder":"2026-09-01"},"trail":[{"on":"2026-04-01","place":"Shibuya"}],"is_waived":false,"found_in":[],"carrier":0},{"tag":"1.1","label":{"category":"book","description":"diary"},"rule":{"personal_information":true,"to_central_within":"3 days","owner_period":"3 months","finder_period":"2 months","disposal_route":"donation"},"deadlines":{"central":"2026-04-04","owner":"2026-07-01","finder":"2026-09-01"},"trail":[{"on":"2026-04-01","place":"Shibuya"}],"is_waived":false,"found_in":[0],"carrier":0}],"claims":[],"last_entry_on":"2026-04-01"},{"number":2,"intake":{"on":"2026-04-01","station":"Shibuya"},"objects":[{"tag":"2","label":{"category":"book","description":"addresses"},"rule":{"personal_information":true,"to_central_within":"3 days","owner_period":"3 months","finder_period":"2 months","disposal_route":"donation"},"deadlines":{"central":"2026-04-04","owner":"2026-07-01","finder":"2026-09-01"},"trail":[{"on":"2026-04-01","place":"Shibuya"}],"is_waived":false,"found_in":[],"carrier":0}],"claims":[],"last_entry_on":"2026-04-01"},{"number":3,"intake":{"on":"2026-04-01","station":"Shibuya"},"objects":[{"tag":"3","label":{"category":"book","description":"novel"},"rule":{"personal_information":false,"to_central_within":"3 days","owner_period":"3 months","finder_period":"2 months","disposal_route":"donation"},"deadlines":{"central":"2026-04-04","owner":"2026-07-01","finder":"2026-09-01"},"trail":[{"on":"2026-04-01","place":"Shibuya"}],"is_waived":false,"outcome":{"ending":"disposed","to":"donation","on":"2026-07-02"},"found_in":[],"carrier":0}],"claims":[],"last_entry_on":"2026-07-02"},{"number":4,"intake":{"on":"2026-04-01","station":"Shibuya","finder":"Sato"},"objects":[{"tag":"4","label":{"category":"wallet","description":"brown"},"rule":{"personal_information":false,"to_central_within":"1 day","to_police_within":"7 days","owner_period":"3 months","finder_period":"2 months","disposal_route":"sale"},"deadlines":{"central":"2026-04-02","police":"2026-04-08","owner":"2026-07-01","finder":"2026-09-20"},"trail":[{"on":"2026-04-01","place":"Shibuya"},{"on":"2026-07-20","place":"police"}],"is_waived":false,"found_in":[],"carrier":0}],"claims":[],"last_entry_on":"2026-07-20"}]}