{"client":"Test client","currency":"gbp","today":20878,"priority":"due_dates","ports":[{"id":1,"name":"Busan","limit":20000000,"connection_days":2,"clearance_days":1},{"id":2,"name":"Singapore","limit":20000000,"connection_days":2,"clearance_days":1},{"id":3,"name":"Colombo","limit":20000000,"connection_days":2,"clearance_days":1},{"id":4,"name":"Felixstowe","limit":40000000,"connection_days":2,"clearance_days":1}],"vessels":[{"id":5,"name":"Feeder","limit":25000000,"calls":[{"id":6,"port":1,"arrives":20880,"departs":20881},{"id":7,"port":2,"arrives":20885,"departs":20885}]},{"id":8,"name":"Early","limit":25000000,"calls":[{"id":9,"port":2,"arrives":20887,"departs":20888},{"id":10,"port":3,"arrives":20892,"departs":20893},{"id":11,"port":4,"arrives":20899,"departs":20899}]},{"id":12,"name":"Late","limit":25000000,"calls":[{"id":13,"port":2,"arrives":20894,"departs":20895},{"id":14,"port":4,"arrives":20906,"departs":20906}]}],"shipments":[{"id":15,"name":"Chips","value":9000000,"origin":2,"destination":4,"ready":20878,"due":20908,"pins":[]},{"id":16,"name":"Tea","value":19000000,"origin":2,"destination":4,"ready":20882,"due":20908,"pins":[]}],"delays":[],"last_routes":[],"last_id":16}
