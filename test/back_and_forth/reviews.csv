old grade,old topic,old goal,new grade,new topic,new goal,verdict
5,Adding fractions,Add fractions,6,Sums with fractions,Add and subtract fractions,same
5,Adding fractions,Subtract fractions,6,Sums with fractions,Add and subtract fractions,same
