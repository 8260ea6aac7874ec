{"stet_version":2,"rules":{"stations":["Shibuya","Meguro","自由が丘"],"categories":{"傘":{"personal_information":false,"to_central_within":"2 days","owner_period":"14 days","finder_period":"7 days","disposal_route":"sale"},"bag":{"personal_information":false,"to_central_within":"3 days","owner_period":"3 months","finder_period":"2 months","disposal_route":"donation"},"book":{"personal_information":false,"to_central_within":"3 days","owner_period":"3 months","finder_period":"2 months","disposal_route":"donation"},"food":{"personal_information":false,"owner_period":"1 day","disposal_route":"waste"},"wallet":{"personal_information":false,"to_central_within":"1 day","to_police_within":"7 days","owner_period":"3 months","finder_period":"2 months","disposal_route":"sale"},"id-card":{"personal_information":true,"to_police_within":"7 days","owner_period":"3 months","disposal_route":"shredding"}}},"finds":[{"number":1,"intake":{"on":"2026-04-01","station":"Shibuya","finder":"Sato"},"objects":[{"tag":"1","label":{"category":"wallet","description":"purse"},"rule":{"personal_information":false,"to_central_within":"1 day","to_police_within":"7 days","owner_period":"3 months","finder_period":"2 months","disposal_route":"sale"},"deadlines":{"central":"2026-04-02","police":"2026-04-08","owner":"2026-07-01","finder":"2026-09-01"},"trail":[{"on":"2026-04-01","place":"Shibuya"},{"on":"2026-04-02","place":"police"},{"on":"2026-04-05","place":"central"}],"is_waived":false,"corrections":[{"on":"2026-04-10","earlier_category":"book"}],"found_in":[],"carrier":0}],"claims":[],"matches":[],"last_entry_on":"2026-04-10"},{"number":2,"intake":{"on":"2026-04-01","station":"Shibuya","finder":"Sato"},"objects":[{"tag":"2","label":{"category":"wallet","description":"purse"},"rule":{"personal_information":false,"to_central_within":"1 day","to_police_within":"7 days","owner_period":"3 months","finder_period":"2 months","disposal_route":"sale"},"deadlines":{"central":"2026-04-02","police":"2026-04-08","owner":"2026-07-01","finder":"2026-09-01"},"trail":[{"on":"2026-04-01","place":"Shibuya"},{"on":"2026-04-02","place":"police"}],"is_waived":false,"corrections":[{"on":"2026-10-01","earlier_category":"book"}],"found_in":[],"carrier":0}],"claims":[],"matches":[],"last_entry_on":"2026-10-01"},{"number":3,"intake":{"on":"2026-04-01","station":"Shibuya"},"objects":[{"tag":"3","label":{"category":"umbrella","description":"blue"},"rule":{"personal_information":false,"to_central_within":"2 days","owner_period":"14 days","finder_period":"7 days","disposal_route":"sale"},"deadlines":{"central":"2026-04-03","owner":"2026-04-15","finder":"2026-04-22"},"trail":[{"on":"2026-04-01","place":"Shibuya"}],"is_waived":false,"corrections":[],"found_in":[],"carrier":0}],"claims":[],"matches":[],"last_entry_on":"2026-04-01"}],"reports":[],"past_rules":[{"rules":{"stations":["Shibuya","Meguro","自由が丘"],"categories":{"umbrella":{"personal_information":false,"to_central_within":"2 days","owner_period":"14 days","finder_period":"7 days","disposal_route":"sale"},"bag":{"personal_information":false,"to_central_within":"3 days","owner_period":"3 months","finder_period":"2 months","disposal_route":"donation"},"book":{"personal_information":false,"to_central_within":"3 days","owner_period":"3 months","finder_period":"2 months","disposal_route":"donation"},"food":{"personal_information":false,"owner_period":"1 day","disposal_route":"waste"},"wallet":{"personal_information":false,"to_central_within":"1 day","to_police_within":"7 days","owner_period":"3 months","finder_period":"2 months","disposal_route":"sale"},"id-card":{"personal_information":true,"to_police_within":"7 days","owner_period":"3 months","disposal_route":"shredding"}}},"find_count":3}]}