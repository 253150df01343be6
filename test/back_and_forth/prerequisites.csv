syllabus,topic,prerequisite
old,Fractions,Decimals
old,Decimals,Place value
old,Adding fractions,Fractions
old,Percent,Decimals
old,Polygons,Angles
old,Interest,Percent
new,Sums with fractions,Fractions
new,Percent,Decimals
new,Polygons,Angles
