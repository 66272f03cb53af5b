{"zone":"brasilia","line":"active","invoices":{"feb":{"balance":{"total":10000,"payments":{"card":"failed"},"disputes":{}},"overdue_since":20878,"shows_hardship":false,"warnings":[],"promises":{"days":[]},"retries":{"made":0,"state":"barred","is_revoked":true,"has_failed_charge":true},"called_off":[],"reminders":0,"is_closed":false}},"contacts":{"times":[]},"final_failures":[{"invoice":"feb","payment":"card","reason":"invalid_method"},{"invoice":"feb","payment":"card","reason":"authorization_revoked"}],"agreements":{"by_id":{}},"cards":[]}
