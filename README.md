# rulelist
Learns a short, readable first-match rule list from labeled records, around any rules that you've fixed.
