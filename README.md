# Airspace Workload Outlook

A watch manager's training display, for the terminal. It projects made-up flights through sectors of airspace, and shows when a combined block should be split between controllers.
