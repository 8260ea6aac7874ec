{"stet_version":2,"rules":{"stations":["Shibuya","Meguro","自由が丘"],"categories":{"umbrella":{"personal_information":false,"to_central_within":"2 days","owner_period":"14 days","finder_period":"7 days","disposal_route":"sale"},"bag":{"personal_information":false,"to_central_within":"3 days","owner_period":"3 months","finder_period":"2 months","disposal_route":"donation"},"book":{"personal_information":false,"to_central_within":"3 days","owner_period":"3 months","finder_period":"2 months","disposal_route":"donation"},"food":{"personal_information":false,"owner_period":"1 day","disposal_route":"waste"},"wallet":{"personal_information":false,"to_central_within":"1 day","to_police_within":"7 days","owner_period":"3 months","finder_period":"2 months","disposal_route":"sale"},"id-card":{"personal_information":true,"to_police_within":"7 days","owner_period":"3 months","disposal_route":"shredding"}}},"finds":[{"number":1,"intake":{"on":"2026-04-01","station":"Shibuya"},"objects":[{"tag":"1","label":{"category":"umbrella","description":"JR ビニール傘 青"},"rule":{"personal_information":false,"to_central_within":"2 days","owner_period":"14 days","finder_period":"7 days","disposal_route":"sale"},"deadlines":{"central":"2026-04-03","owner":"2026-04-15","finder":"2026-04-22"},"trail":[{"on":"2026-04-01","place":"Shibuya"}],"is_waived":false,"corrections":[],"found_in":[],"carrier":0}],"claims":[],"matches":[],"last_entry_on":"2026-04-01"}],"reports":[{"id":"r1","loss":{"category":"umbrella","on":"2026-04-01","words":"ＪＲ"},"reporter":{"name":"Suzuki","contact":"090-1234"},"on":"2026-04-02"}],"past_rules":[]}