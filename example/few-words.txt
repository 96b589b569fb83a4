בית ספר
הגדרה
זר
ים
ירח
מעיין
נהר
פרח
שלום
