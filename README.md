# Discovery Page Range Audit

An HTTP service that checks deliveries of numbered evidence pages for gaps, overlaps and replacements.
