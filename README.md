# Parts From Shared Sheets

A broker that turns a laser cutter's position in its program into separate progress notices for each customer whose parts share the sheet.
