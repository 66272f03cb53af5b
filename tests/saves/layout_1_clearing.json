{"zone":"brasilia","line":"active","invoices":{"mar":{"balance":{"total":10000,"payments":{"boleto":"failed","pix":{"clearing":[7000,20900]}},"disputes":{"roaming":{"closed":0}}},"overdue_since":20878,"shows_hardship":true,"warnings":[{"notice":1,"sent":"2027-03-08T12:00:00.000Z","grace_days":15,"delivered":"2027-03-08T12:00:00.000Z","excluded":3000}],"promises":{"days":[]},"retries":{"made":0,"state":"idle"},"reminders":0,"last_notice":20885,"is_closed":false}},"contacts":{"times":["2027-03-08T12:00:00.000Z"]}}
